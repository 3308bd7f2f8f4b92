// What the guide has learned about the group's pace, and the ticks that it learned from.
import icons { Icon }
import ../local_time { clock_time }
import ../rules/ground { Surface }
import ../rules/hike { Hike }
import ../rules/learning { Sample }
import ../rules/pace { Pace }
import ../rules/trail { Trail }
import ../rules/trips { Situation }
import ../words

fn has_surface(trail: Trail, surface: Surface) -> Bool {
  trail.legs.any(leg => leg.ground.surface == surface)
    or trail.shortcuts.any(shortcut => shortcut.ground.surface == surface)
}

fn evidence(pace: Pace, surface: Surface) -> Text {
  legs = pace.samples.count(sample => sample.surface == surface and sample.is_believable())
  if legs > 0 { return "Timed on {legs.with_noun("leg", "legs")}" }
  if pace.percent(surface) == 100 { "Not timed yet" } else { "Guessed from the others" }
}

fn difference(percent: Int) -> Text {
  if percent == 100 { return "As planned" }
  if percent > 100 { "{percent - 100}% more time" } else { "{100 - percent}% less time" }
}

fn timing(sample: Sample) -> Text {
  if not sample.is_believable() { return "Too quick to learn from" }
  "{words.duration(sample.actual)} moving, against {words.duration(sample.planned)} planned"
}

pub view Learned(situation: Situation, hike: Hike) {
  <section class="panel learned">
    <h2>"Today’s pace"</h2>
    <dl>
      for surface in Surface.all if has_surface(situation.trail, surface) {
        <SurfacePace situation={situation} surface={surface}/>
      }
    </dl>
    <ol>
      for i, entry in hike.entries key i {
        :arrive(landmark, sample) = entry.event else continue
        <li>
          <Icon name={icons.circle_check}/>
          <strong>"{situation.trail.name_of(landmark)}, {clock_time(entry.at)}"</strong>
          if sample is some(timed) { <small class="muted">{timing(timed)}</small> }
        </li>
      }
    </ol>
  </section>
}

// A gain may count on some legs and not on others, so the figure is for the one that gains least.
view SurfacePace(situation: Situation, surface: Surface) {
  passages = situation.trail.passages().filter(passage => passage.ground.surface == surface)
  pace = situation.readings.slower_over(passages)
  group_percent = pace.percent(surface)
  gains_least = passages.max_by(passage => pace.percent_of_plan(passage))
  percent = gains_least.map(passage => pace.percent_of_plan(passage)) else max(group_percent, 100)

  <div data-surface={surface.name}>
    <dt>{surface.label}</dt>
    <dd class="figure" class.danger={percent > 100} class.success={percent < 100}>
      {difference(percent)}
    </dd>
    <dd class="muted">{evidence(pace, surface)}</dd>
    if percent > group_percent and gains_least is some(passage) {
      <dd class="muted">"Limited by {situation.readings.slowest(passage).name}’s pace"</dd>
    }
  </div>
}
