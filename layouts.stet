// Checks the layouts that `set_targets` is given.
part of dwell

fn role_of(id: Str, targets: [Target]) -> Role? {
  targets.first_where(target => target.id == id)?.role
}

fn check_layout(targets: [Target]) fails LayoutError {
  claim succeeds == is_valid_layout(targets)

  var ids = Set<Text>(), has_wake = false
  for at, target in targets {
    invariant every id in ids {
      any earlier in targets[..at] { earlier.id == id }
    }

    if ids.has(target.id) { fail :duplicate_id(target.id) }
    if not target.bounds.has_area() { fail :no_area(target.id) }
    ids.add(target.id)

    // Rest mode can't magnify, so two that were close together could leave the user unable to wake.
    if target.role is :wake {
      if has_wake { fail :second_wake_target(target.id) }
      has_wake = true
    }
  }
}

spec fn is_valid_layout(targets: [Target]) -> Bool {
  targets.count(target => target.role is :wake) <= 1 and every at, target in targets {
    target.bounds.has_area() and every earlier in targets[..at] { earlier.id != target.id }
  }
}

spec fn stands_still(before: [Target], after: [Target]) -> Bool {
  every target in after {
    every earlier in before { earlier.id != target.id or earlier.bounds == target.bounds }
  }
}
