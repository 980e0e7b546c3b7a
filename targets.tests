// The modes in which a target with this role is live, as README.md lists them.
fn live_while(role: Role) -> Text {
  target = Target { id: "it", bounds: Rect(0.0, 0.0, 10.0, 10.0), role }
  modes: List<(Text, Mode)> = [
    ("pointing", :pointing),
    ("dragging it", :dragging("it")),
    ("dragging another", :dragging("another")),
    ("resting", :resting),
  ]

  modes.filter(((_, mode)) => target.is_live(mode)).map(((name, _)) => name).join(", ")
}

test live_while {
  :button    => "pointing"
  :draggable => "pointing, dragging it"
  :drop_zone => "dragging it, dragging another"
  :rest      => "pointing, dragging it, dragging another"
  :wake      => "resting"
  :repeater  => "pointing, dragging it, dragging another"
}
