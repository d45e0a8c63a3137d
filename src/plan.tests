import ./job { Frame, Hanger }
import ./samples { at, bare_wall, cm, frame, loose, obstacle }
import ./wire { Wire }

fn nails_of(wall: Wall, lone: Frame) -> List<Nail> {
  made = make(Job { units: :metric, wall, blocks: loose([lone]) }, 1, 5) else panic("there's room")
  made.hangings[0].nails
}

// The wire's ends are 130 cm up, and it's the one that wire.tests works out by hand.
test "a nail allows for the wire's rise and the hook's length" {
  wire = Wire { length: 50 * cm, span: 40 * cm }
  hanger = Hanger { drop: 20 * cm, wire, hook_length: 2 * cm }
  expect nails_of(bare_wall(300, 240), frame(40, 60, 10, hanger))
    == [Nail { at: Point { x: 150 * cm, y: 130 * cm + 150_864 + 2 * cm }, fixing: :anchor }]
}

test "a frame at the limit isn't over it" {
  (kilograms, fixing) = each((7, Fixing.nail), (8, Fixing.anchor))
  expect nails_of(bare_wall(300, 240), frame(40, 60, kilograms))[0].fixing == fixing
}

test "each nail of a heavy frame that misses a stud gets an anchor" {
  heavy = frame(80, 60, 12, hanger: Hanger { hooks: 3, spacing: 30 * cm, drop: 5 * cm })
  expect nails_of(Wall { ..bare_wall(300, 240), studs: [120 * cm] }, heavy) == [
    Nail { at: at(120, 145), fixing: :stud },
    Nail { at: at(150, 145), fixing: :anchor },
    Nail { at: at(180, 145), fixing: :anchor },
  ]
}

type Side = Int where 10 <= it <= 60
type Place = Int where 0 <= it <= 300

// The claims hold for a search that finds nothing, so this shows that it does find a plan.
test "a roomy wall always gets a plan, wherever the switches are" (
  sizes: [(Side, Side, Side); 5],
  switches: [(Place, Place); 3],
  stud: Place,
  seed: Int,
) {
  obstacles = switches.map(((x, y)) => obstacle(at(x, y), 8, 12))
  wall = Wall { ..bare_wall(500, 300), obstacles, studs: [stud * cm] }
  frames = sizes.map(((width, height, weight)) => frame(width, height, weight / 5))
  made =
    make(Job { units: :metric, wall, blocks: loose(frames) }, seed, 2) else panic("there's room")
  expect made.hangings.map(each => each.placed.frame.name).sorted()
    == frames.map(each => each.name).sorted()
  expect made.hangings.map(each => each.placed.corner.x).is_sorted()
}
