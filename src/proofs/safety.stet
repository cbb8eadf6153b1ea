// Facts about the rules themselves, whatever the planner does.
part of safety

pub proof fn departed_in_full(parts: [Part], minute: Int) {
  claim if parts.all(part => part.at.minute > minute) { departed_by(parts, minute) == 0 }
  claim if parts.all(part => part.at.minute <= minute) {
    departed_by(parts, minute)
      == parts.sum(part => part.adults)
        + parts.sum(part => part.children)
        + parts.sum(part => part.guides)
  }
}

// A visit that's within one shift of each guide is in none of their breaks.
pub proof fn spares_the_breaks(day: Day, grant: Grant) {
  require is_guided(day, grant.request, grant.visit)
  claim takes_nobodys_break(day, grant.visit)
}

// Nobody comes up who hasn't gone down.
proof fn takes_up_room(mine: Mine, grant: Grant, minute: Int) {
  require is_round_trip(mine, grant.request, grant.visit)
  claim underground(mine, grant.visit, minute) >= 0

  down = grant.visit.down.parts
  departed_in_full(down, minute)
}

pub proof fn is_safe_without(day: Day, grants: [Grant], extra: Grant, grant: Grant) {
  require is_safe(day, grants + [extra] + [grant])
  claim is_safe(day, grants + [grant])

  more = grants + [extra] + [grant]
  fewer = grants + [grant]
  prove more[grants.size] == extra
  prove every i, each in fewer {
    each == more[if i < grants.size { i } else { i + 1 }]
  }

  prove every_party_is_guided(day, fewer)
  prove no_cage_is_overfull(day.mine, fewer)
  prove every minute in 0..timeline_minutes { underground(day.mine, extra.visit, minute) >= 0 } by {
    takes_up_room(day.mine, extra, minute)
  }

  prove mine_is_never_overfull(day.mine, fewer)
}
