import ./panel_log { PanelLog }

type Near = Int where 1 <= it <= 4

// A machine knits one panel, and may begin a fresh log before it does.
data Knit { garment: Near, has_right_program: Bool, is_log_fresh: Bool }

fn Audit.look_at(edit self, log: PanelLog, is_right: Bool) {
  @judge(log.history(), _ => is_right)
  @publish()
}

test "a garment is listed just if its last panel was wrong, in any log" (knits: List<Knit>) {
  // The watcher looks during every panel, or else after each panel and at each fresh log.
  sees_knitting = each(true, false)
  var log = PanelLog.new("aran"), audit = Audit.new(), wrong = Set<Garment>()
  for knit in knits {
    if knit.is_log_fresh {
      log = PanelLog.new("aran")
      log.add_line("ready aran {knit.garment}")
      if not sees_knitting { audit.look_at(log, is_right: true) }
    }

    log.add_line("started aran {knit.garment}")
    if sees_knitting { audit.look_at(log, knit.has_right_program) }
    log.add_line("finished aran {knit.garment}")
    audit.look_at(log, knit.has_right_program)

    if knit.has_right_program {
      _ = wrong.swap_remove(knit.garment)
    } else {
      wrong.add(knit.garment)
    }

    expect audit.mismatched == wrong
  }
}

test "a garment that's judged twice before it's published keeps only the later verdict" {
  var log = PanelLog.new("aran"), audit = Audit { mismatched: Set.of([1]) }
  is_right = each(true, false)
  for verdict in [not is_right, is_right] {
    log.add_line("started aran 1")
    audit.judge(log.history(), _ => verdict)
  }

  expect (audit.cleared.has(1), audit.suspected.has(1)) == (is_right, not is_right)
}
