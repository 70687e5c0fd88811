// Scans the layers once, and fits the user map and the group map of a rootless container.

part of extentmap

// What to write to a container's uid_map and gid_map.
pub data RootlessMaps { users: IdMap, groups: IdMap }

// Scans the layer folders once, and fits a map over their owners and another over their groups,
// each as `fit_pinned_ids` does. It reports a bad pin first, then a layer that can't be examined,
// then a problem with the user map, and last one with the group map.
export fn fit_rootless(
  folders: [Text],
  users: MapRequest,
  groups: MapRequest,
  max_extents: Limit,
) waits -> RootlessMaps fails io.Error | MapError {
  claim if succeeds {
    any layers.used_ids(scanned) returned ids {
      scanned == folders
        and is_best_pinned_map(result.users, ids.users, users, max_extents)
        and is_best_pinned_map(result.groups, ids.groups, groups, max_extents)
    }
  }

  claim before layers.used_ids(_) {
    pin_rules.are_good(users.pins) and pin_rules.are_good(groups.pins)
  }

  claim if fails MapError { map, problem: :bad_pin(bad) } {
    match map {
      :user => pin_rules.is_really_bad(bad, users.pins)
      :group => pin_rules.is_really_bad(bad, groups.pins) and pin_rules.are_good(users.pins)
    }
  }

  // Any other problem follows a good scan, and the group map is blamed only if a user map can be
  // made.
  claim if fails MapError { map, problem } and problem is not :bad_pin(_) {
    any layers.used_ids(scanned) returned ids {
      scanned == folders and match map {
        :user => is_first_problem(problem, ids.users, users, max_extents)
        :group => is_first_problem(problem, ids.groups, groups, max_extents)
          and any user_map: IdMap { is_best_pinned_map(user_map, ids.users, users, max_extents) }
      }
    }
  }

  // The problem is passed on whole, so what's proved of its least count holds here too.
  claim if fails MapError { map, problem } and problem is :pins_in_the_way(_) {
    any layers.used_ids(_) returned ids {
      match map {
        :user =>
          fit_pinned_ids(ids.users, users, max_extents) fails MapProblem(own) and own == problem
        :group =>
          fit_pinned_ids(ids.groups, groups, max_extents) fails MapProblem(own) and own == problem
      }
    }
  }

  claim if fails io.Error(error) {
    any layers.used_ids(scanned) failed cause { scanned == folders and cause == error }
  }

  claim layers.used_ids.calls.size <= 1
  claim never uses files except [files.read]
  claim never panics

  refuse_bad_pins(:user, users)
  refuse_bad_pins(:group, groups)

  ids = layers.used_ids(folders)
  RootlessMaps {
    users: fit_one(:user, ids.users, users, max_extents),
    groups: fit_one(:group, ids.groups, groups, max_extents),
  }
}

fn refuse_bad_pins(map: MapKind, request: MapRequest) fails MapError {
  if pin_rules.find_bad(request.pins) is some(bad) { fail MapError { map, problem: :bad_pin(bad) } }
}

fn fit_one(map: MapKind, ids: Set<Id>, request: MapRequest, limit: Limit) -> IdMap fails MapError {
  fit_pinned_ids(ids, request, limit) catch problem { fail MapError { map, problem } }
}
