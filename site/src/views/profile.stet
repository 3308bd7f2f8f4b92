// The trail from the side, with storm clouds over the part that's out of reach.
import icons { Icon }
import ../rules/forecast { Forecast }
import ../rules/ground { Surface }
import ../rules/trail { Landmark, Trail }
import ../rules/trips { Situation, Trip }
import ../state
import ./skyline { Point, landmark_points, named_landmarks }

pub view Profile(situation: Situation, forecast: Forecast) {
  live points = landmark_points(situation.trail)
  live reach: Landmark = if forecast.advice is :go_on(turn) {
    turn
  } else {
    state.progress.farthest
  }

  <figure>
    <div class="scene" role="img" aria-label="The trail from the side. Its times are listed below.">
      <Backdrop/>
      if @points.get(@reach + 1) is some(beyond) {
        <Storm from={@points[@reach].toward(beyond, 20).x}/>
      }
      <Land trail={situation.trail} points={@points} reach={@reach} trip={forecast.trip}/>
      <Marks
        trail={situation.trail}
        points={@points}
        reach={@reach}
        is_flagged={forecast.advice is :go_on(_)}
      />
      if state.hike is not none { <Group situation={situation} points={@points}/> }
    </div>
    <Legend trail={situation.trail} trip={forecast.trip}/>
  </figure>
}

view Backdrop() {
  <div class="sun"></div>
  <svg class="layer" viewBox="0 0 1200 300" preserveAspectRatio="xMidYMax slice">
    <path
      class="far"
      d="M0 170 70 118l48 30 92-84 62 58 44-24 78 66 96-102 58 48 40-20 84 74 90-96 70 52 64-66 88 80 66-44 150 76V300H0Z"
    />
    <path
      class="snow"
      d="m177 94 33-30 31 29-20-7-11 13-12-13Zm284-1 29-31 35 29-21-4-13 13-11-13Zm273 5 28-30 36 27-22-3-12 12-11-12Zm134-15 28-29 31 28-19-6-12 13-10-12Z"
    />
    <path class="near" d="M0 215q90-50 190-22t210-14 220 8 240-16 340 12V300H0Z"/>
  </svg>
}

view Storm(from: F64) {
  <div class="storm" style.left="{from}%">
    <svg viewBox="0 0 140 92">
      <path class="bolt" d="M74 44 58 70h11l-6 22 22-30H73l9-18Z"/>
      <path
        class="cloud"
        d="M24 56a18 18 0 0 1 2-36 26 26 0 0 1 47-6 21 21 0 0 1 35 10 16 16 0 1 1 8 32Z"
      />
    </svg>
  </div>
}

view Land(trail: Trail, points: [Point], reach: Landmark, trip: Trip) {
  (first, last) = (points[0], points[points.size - 1])

  <svg class="layer" viewBox="0 0 100 100" preserveAspectRatio="none">
    <path class="hill" d="M0 {first.y + 2.0} L{first.x} {first.y} h0.2 V100 H0Z"/>
    for i in 0..trail.legs.size {
      (from, to) = (points[i], points[i + 1])
      <path
        class="hill"
        class.beyond={i >= reach}
        d="M{from.x} 100 V{from.y} L{to.x} {to.y} h0.2 V100Z"
      />
    }
    <path
      class="hill"
      class.beyond={reach < trail.legs.size}
      d="M{last.x} 100 V{last.y} L100 {last.y + 4.0} V100Z"
    />
    for i, stage in trip.stages if stage.passage.way is :shortcut(_) key i {
      (from, to) = (points[stage.passage.from], points[stage.passage.to])
      <path
        class="cut"
        d="M{from.x} {from.y} C{from.toward(to, 10).x} 104 {from.toward(to, 75).x} 98 {to.x} {to.y}"
      />
    }
    for i, leg in trail.legs key i {
      (from, to) = (points[i], points[i + 1])
      <line
        class="tread"
        data-surface={leg.ground.surface.name}
        x1={from.x}
        y1={from.y}
        x2={to.x}
        y2={to.y}
      />
    }
  </svg>
}

view Marks(trail: Trail, points: [Point], reach: Landmark, is_flagged: Bool) {
  named = named_landmarks(points, reach)

  for landmark, point in points key landmark {
    is_turn = is_flagged and landmark == reach
    <div class="mark" class.main={landmark == reach} style.left="{point.x}%" style.top="{point.y}%">
      if is_turn {
        <span class="flag"><Icon name={icons.undo_2}/>"Turn"</span>
      }
      <span class="pin" class.chosen={is_turn}>
        if landmark == 0 { "P" } else { "{landmark}" }
      </span>
      if named.has(Size(landmark)) { <span class="name">{trail.name_of(landmark)}</span> }
    </div>
  }
}

view Legend(trail: Trail, trip: Trip) {
  <figcaption>
    for surface in Surface.all if trail.legs.any(leg => leg.ground.surface == surface) {
      <span><i class="swatch" data-surface={surface.name}></i>{surface.label}</span>
    }
    for i, stage in trip.stages key i {
      name = trail.shortcut_name(stage.passage.way) else continue
      <span><i class="dashes"></i>"Home by {name}"</span>
    }
  </figcaption>
}

view Group(situation: Situation, points: [Point]) {
  place = if situation.underway is some(current) {
    points[current.passage.from].toward(points[current.passage.to], current.percent_done)
  } else {
    points[situation.landmark]
  }

  <div class="group" style.left="{place.x}%" style.top="{place.y}%">
    <span class.homeward={situation.is_homeward}><Icon name={icons.accessibility}/></span>
  </div>
}
