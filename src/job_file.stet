// Reads a job file, and refuses measurements that can't be right.
import ./block { frames_of }
import ./file_order { has_everything, keeps_order, names_of }
import ./form { Form }
import ./frame_form { read_frame }
import ./gathering { Entry, are_entries_for, gather }
import ./job { Job }
import ./readings { Reading }
import ./sections { Mistake, Section }
import ./units { Ruler, Units }
import ./wall_form { read_obstacle, read_wall }

pub fn parse(text: Str) -> Job {
  claim if succeeds { has_everything(result, sections.parse(text)) }
  claim if succeeds { keeps_order(result.blocks, sections.parse(text)) }
  claim if succeeds { result.frames().size > 0 }

  all = sections.parse(text)
  chosen = readings.choose(rounding => {
    read_job(all, rounding) catch mistake { :refused(mistake) }
  })

  match take chosen {
    :sound(job) => job
    :pin_too_close(mistake) | :refused(mistake) => fail mistake
  }
}

fn read_job(all: [Section], rounding: Round) -> Reading {
  claim if succeeds and result is :sound(job) {
    has_everything(job, all) and frames_of(job.blocks).size > 0
  }

  claim if succeeds and result is :sound(job) { keeps_order(job.blocks, all) }

  [wall_section] = all.filter(section => section.kind == "wall")
    else fail Mistake { line: none, message: "there has to be exactly one [wall]" }
  units = wall_section.get("units", "in or cm", name => {
    Units.all.filter(each_unit => each_unit.length_name == name).first()
  })

  ruler = Ruler { units, rounding }
  var wall = read_wall(Form { section: wall_section, ruler }), entries = List<Entry>()
  for at, section in all {
    invariant entries.size == at and are_entries_for(entries, all)
    invariant wall.obstacles.map(obstacle => obstacle.name) == names_of(all[..at], "obstacle")

    form = Form { section, ruler }
    entries.push(match section.kind {
      "wall" => :nothing
      "obstacle" => {
        wall.obstacles.push(read_obstacle(form, wall))
        :nothing
      }
      "frame" => Entry.of_frame(read_frame(form), form, all)
      "set" => Entry.of_set(form, all[..at])
      else => fail form.mistake("expected [wall], [obstacle NAME], [set NAME] or [frame NAME]")
    })
  }

  if not all.any(section => section.kind == "frame") {
    fail Mistake { line: none, message: "there's no [frame NAME] to hang" }
  }

  gather(entries, all, wall, ruler)
}
