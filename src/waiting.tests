// The tickets that machines keep while a position is unknown.
import io
import server/scenarios { main_host, remove_file, write_file }
import ./mill {
  deny, drop_sleeves, knit, log, once, program, replace_with_folder, report_of, save_design, ticket,
  with_mill,
}

with scenarios

type Doubt = garbled | emptied | removed | denied | locked
type Wrong = nothing | changed_program | no_program | denied_program | no_end | other_style

// Runs a round while the machine's position is unknown.
fn once_in_doubt(machine: Str, doubt: Doubt) {
  path = "mill/machines/{machine}/log"
  match doubt {
    :garbled => log(machine, "needle broke")
    :emptied => write_file(path, "")
    :removed => remove_file(path)
    :denied => deny(path)
    :locked => {
      return main_host().run_function(() => {
        _lock = io.lock("mill/machines/{machine}/log")
        once()
      })
    }
  }

  once()
}

test "a ticket stays just if it's right, whoever's position is unknown and why" {
  with_mill(() => {
    knit("m2", 5)
    save_design("front", "front 1")
    once()

    wrong = each(Wrong.all)
    match wrong {
      :nothing => {}
      :changed_program => write_file("mill/machines/m1/program", "tweaked")
      :no_program => remove_file("mill/machines/m1/program")
      :denied_program => deny("mill/machines/m1/program")
      :no_end => write_file("mill/machines/m1/ticket", "aran revision 0 from 1\n")
      :other_style => write_file("mill/machines/m1/ticket", "polo revision 0 from 1\n")
    }

    once_in_doubt(each("m1", "m3"), each(Doubt.all))
    expect ticket("m1") == if wrong is :nothing { "aran revision 0 from 1 to 5" } else { none }
    expect ticket("m2") == "aran revision 1 from 6"
      and ticket("m3") == "aran revision 0 from 1 to 5"
    if wrong is :changed_program { expect program("m1") == "tweaked" }
  })
}

test "a position is unknown if the machine's program or ticket can't be read" {
  with_mill(() => {
    drop_sleeves()
    save_design("front", "front 1")
    path = "mill/machines/m2/{each("program", "ticket")}"
    replace_with_folder(path)
    expect report_of(each("once", "status")) == [
      "front on m1: next is garment 1",
      "back on m2: position unknown ({path}: it's a folder), so changeovers wait",
    ]
    expect program("m1") == "front 0" and ticket("m1") is none
  })
}
