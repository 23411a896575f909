// Why a lane has all of its geese, each where it belongs and where she can get at it.
part of layout

// A goose with no home comes with its band. Housed ones are all there once their last home is.
spec fn has_geese_so_far(built: Lane) -> Bool {
  home = built.form_of(:goose).home
    else return built.nests.size == built.bands.count(band => band.subject == :goose)
  built.nests.size == built.number_of(:goose)
    or (built.nests.size < built.number_of(:goose)
      and built.bands.count(band => band.subject == home) < built.number_of(home))
}

// The lane needs another of that obstacle. If it's a home, it's an enlarged place.
spec fn is_due(built: Lane, obstacle: Feature) -> Bool {
  built.bands.count(band => band.subject == obstacle.subject) < built.number_of(obstacle.subject)
    and if built.is_home(obstacle.subject) { obstacle.subject.is_place and obstacle.size > 0 }
}

spec fn is_settled(built: Lane) -> Bool {
  built.has_geese_at_home() and every nest in built.nests { not is_solid(built, nest.x, nest.y) }
}

// So many geese of that span have been put inside the band.
spec fn has_new_nests(after: Lane, before: Lane, band: Band, count: Int, span: Int) -> Bool {
  after.nests.size == before.nests.size + count and every nest in after.nests {
    before.nests.has(nest)
      or (band.surrounds(nest.x, nest.y, span - 1) and not is_solid(after, nest.x, nest.y))
  }
}

// Some squares of that home have been given its floor.
spec fn is_refloored(after: Lane, before: Lane, home: Band) -> Bool {
  differs_only_in(home, before, after) and every x: Int {
    every y: Int {
      after.cell(x, y).ground == before.cell(x, y).ground
        or after.cell(x, y).ground == floor_of(home.subject)
    }
  }
}

spec fn is_tunneled(built: Lane, home: Band) -> Bool {
  home.subject is :molehill and has_one_tunnel(built, home) and has_all_junctions(built, home)
}
