import ./examples { person, stretch }

// At 3.6 mph, a level mile of pavement takes 1,000 seconds.
fn mile(equipment: Equipment, slope: Slope, surface: Surface) -> Int {
  seconds_for(person(equipment, 3.6), stretch(1, slope: slope, surface: surface))
}

fn on_each_surface(equipment: Equipment) -> List<Int> {
  Surface.all.map(surface => mile(equipment, 0, surface))
}

test on_each_surface {
  :on_foot          => [1000, 1000, 1050, 1100, 1350, 1350]
  :rolling_walker   => [1000, 1050, 1150, 1400, 2200, 2200]
  :trail_wheelchair => [1000, 1050, 1150, 1300, 1800, 2200]
  :handcycle        => [1000, 1050, 1150, 1400, 2200, 2200]
}

const slopes: List<Slope> = [-40, -7, -6, 1, 40]

fn on_each_slope(equipment: Equipment) -> List<Int> {
  slopes.map(slope => mile(equipment, slope, :paved))
}

test on_each_slope {
  :on_foot          => [1960, 970, 940, 1050, 3000]
  :rolling_walker   => [3040, 1060, 1000, 1080, 4200]
  :trail_wheelchair => [2860, 880, 820, 1120, 5800]
  :handcycle        => [2060, 740, 700, 1250, 11_000]
}

test "a slope and a surface multiply" { expect mile(:handcycle, 4, :gravel) == 2800 }
