// Exact fits in sixteenths of an inch, which have to be rounded as they're read.
import server/scenarios { run_command }
import ../job_file
import ../job_text { furniture, light_frame, lighthouse, wall_in_inches }
import ../main { expect_plan, expect_refusal, with_job }
import ../plan
import ../sections { Mistake }
import ../sketches { inches }
import ../units { inch }

fn triptych_on(size: Str) -> Text {
  frames = ["Morning", "Noon", "Evening"].map(name => {
    light_frame(name, "12 1/16 x 16", "hooks = 2\nhook spacing = 8 1/16\nset = Bay")
  })

  wall_in_inches(size) + "[set Bay]\n" + frames.join("")
}

test "a set that fits exactly in sixteenths is hung" with scenarios {
  with_job(triptych_on("44 3/16 x 96"), () => {
    expect_plan("""
      3 frames in a group 40 3/16 x 16 in (seed 1).
      The group balances at eye level, and on the center line.
      Measure in inches, from the wall's left end and up from the floor.

      #  Frame    Left edge  Top edge  Wire rise  Nail across  Nail up  Fixing
      1  Morning  2          65        -          4            63       nail
                                                  12 1/16      63       nail
      2  Noon     16 1/16    65        -          18 1/16      63       nail
                                                  26 1/8       63       nail
      3  Evening  30 1/8     65        -          32 1/8       63       nail
                                                  40 3/16      63       nail

      Saved the preview and 5 sheets of strips.

      """)
  })
}

test "a set that's 1/16 inch too wide exits with 1" with scenarios {
  with_job(triptych_on("44 1/8 x 96"), () => {
    expect_refusal(1, "the set Bay doesn't fit anywhere on this wall, even by itself")
  })
}

test "a lone frame that fits exactly between gaps in sixteenths is hung" with scenarios {
  with_job(wall_in_inches("40 x 96", "2 1/16") + light_frame("Panorama", "35 7/8 x 20"), () => {
    expect_plan("""
      1 frame in a group 35 7/8 x 20 in (seed 1).
      The group balances at eye level, and on the center line.
      Measure in inches, from the wall's left end and up from the floor.

      #  Frame     Left edge  Top edge  Wire rise  Nail across  Nail up  Fixing
      1  Panorama  2 1/16     67        -          20           65       nail

      Saved the preview and 1 sheet of strips.

      """)
  })
}

test "odd sixteenths aren't rounded down unless a fit depends on it" with scenarios {
  job = wall_in_inches() + light_frame("Pier", "12 1/16 x 20", "left = 10\ntop = 67")
  with_job(job + light_frame("Dunes", "16 x 20"), () => {
    expect run_command("job out --tries 5").stdout.contains("  16 1/16  ")
  })
}

// 0.1181 inch is 2,999.74 micrometers.
test "a job that's only refused once it's rounded down is read to the nearest" {
  job = job_file.parse(lighthouse.replace("drop = 2", "drop = 0.1181"))
  expect job.frames()[0].nail_drop() == 3000
}

test "a stud is read to the nearest, even in a job that's rounded down" {
  text = wall_in_inches("40 x 96", "2 1/16") + "studs = 2 1/16\n" + light_frame("A", "35 7/8 x 20")
  wall = job_file.parse(text).wall
  expect wall.gap == 52_387 and wall.studs == [52_388]
}

type Sixteenths = Int where 40 <= it <= 400
type FrameCount = Int where 1 <= it <= 4

// The space in a wall's top right corner, above paneling and beside any door. It's in sixteenths.
data Nook { gap: Int, door: Int?, paneling: Int, clearance: Int }

// The left and top edges of something of this height that fills it.
fn Nook.place(self, height: Int) -> (Int, Int) {
  ((@door else 0) + @gap, @paneling + max(@clearance, @gap) + height)
}

// A wall whose nook is `short` of holding something of this size with its gaps, across and up.
fn Nook.wall_for(self, size: (Int, Int), short: (Int, Int)) -> Text {
  (left, top) = @place(size.1)
  (width, height) = (left + size.0 + @gap - short.0, top + @gap - short.1)
  door = @door.map(across => furniture("Door", 0, 0, "{inches(across)} x 500")) else ""
  wall_in_inches("{inches(width)} x {inches(height)}", inches(@gap))
    + "eye level = 1\n"
    + door
    + furniture("Paneling", 0, 0, "500 x {inches(@paneling)}")
    + "clearance = {inches(@clearance)}\n"
}

fn pin_at(left: Int, top: Int) -> Text { "left = {inches(left)}\ntop = {inches(top)}\n" }

// A frame, or a set in one row or column, and a nook beside a door that's just its size.
data Opening {
  frame: (Sixteenths, Sixteenths),
  count: FrameCount,
  is_column: Bool,
  is_pinned: Bool,
  gap: Sixteenths,
  door: Sixteenths,
  paneling: Sixteenths,
  clearance: Sixteenths,
}

fn Opening.nook(self) -> Nook {
  Nook { gap: @gap, door: @door, paneling: @paneling, clearance: @clearance }
}

// The width and height of what fills it.
fn Opening.size(self) -> (Int, Int) {
  (across, up): (Int, Int) = if @is_column { (1, @count) } else { (@count, 1) }
  (across * (@frame.0 + @gap) - @gap, up * (@frame.1 + @gap) - @gap)
}

fn Opening.place(self) -> (Int, Int) { @nook().place(@size().1) }

fn Opening.job_file(self, short: (Int, Int)) -> Text {
  wall = @nook().wall_for(@size(), short)
  (left, top) = @place()
  pin = if @is_pinned { pin_at(left, top) } else { "" }
  size = "{inches(@frame.0)} x {inches(@frame.1)}"
  if @count == 1 { return wall + light_frame("A", size, pin) }

  per_row: Int = if @is_column { 1 } else { @count }
  "{wall}[set S]\nper row = {per_row}\n{pin}{light_frame("A", size, "set = S").repeat(@count)}"
}

test "in any sixteenths, what fits exactly is hung, and what's 1/16 too large is refused" (
  opening: Opening,
) {
  made = plan.make(job_file.parse(opening.job_file((0, 0))), 1, 1) else panic("it fits")
  outline = made.blocks[0].outline()
  (left, top) = opening.place()
  expect made.units.number(outline.x.low) == made.units.number(left * inch / 16)
  expect made.units.number(outline.y.high) == made.units.number(top * inch / 16)

  too_small = job_file.parse(opening.job_file(each((1, 0), (0, 1)))) catch mistake {
    expect opening.is_pinned and mistake.message.contains("too close")
    return
  }

  expect not opening.is_pinned and plan.make(too_small, 1, 1) is none
}

type FewSixteenths = Int where 32 <= it <= 200

test "a pinned set and a pinned frame may fill the wall exactly, in any sixteenths" (
  sizes: [FewSixteenths; 5],
) {
  [gap, width, height, paneling, extra] = sizes
  nook = Nook { gap, door: none, paneling, clearance: gap + extra }
  (left, top) = nook.place(height)
  frame = "[frame A]\nsize = {inches(width)} x {inches(height)}\nweight = 1\ndrop = 1\n"
  pinned = "[set Bay]\n{pin_at(left, top)}"
    + "{frame}set = Bay\n".repeat(3)
    + "{frame}{pin_at(left + 3 * (width + gap), top)}"

  size: (Int, Int) = (4 * width + 3 * gap, height)
  expect job_file.parse(nook.wall_for(size, (0, 0)) + pinned).blocks.size == 2
  expect job_file.parse(nook.wall_for(size, each((1, 0), (0, 1))) + pinned) fails Mistake { .. }
}

type Width = Int where 160 <= it <= 400
type Widths = List<Width> where 1 <= it.size <= 3
type Gap = Int where 0 <= it <= 48

test "loose frames that fill a niche exactly hang in it, though there's room above" (
  widths: Widths,
  gap: Gap,
  is_pinned: Bool,
) {
  end = 30 * 16 + widths.sum(width => width + gap) + gap
  far_side = if is_pinned {
    light_frame("Favorite", "20 x 20", "left = {inches(end)}\ntop = 25")
  } else {
    "[obstacle Chest]\nleft = {inches(end)}\nbottom = 0\nsize = 20 x 30\n"
  }

  job = wall_in_inches("{inches(end + 20 * 16 + gap)} x 150", inches(gap))
    + "eye level = 15\ncenter = 32\n"
    + furniture("Cupboard", 0, 0, "30 x 30")
    + furniture("Shelves", 0, 30, "200 x 80")
    + far_side
    + widths.map(width => light_frame("A", "{inches(width)} x 20")).join("")
  made = plan.make(job_file.parse(job), 1, 50) else panic("there's room")
  expect made.blocks.all(each => each.outline().y.high <= 30 * inch)
}
