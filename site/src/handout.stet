// What the address holds, if it's a worksheet's link or a result's. Those outrank `name` and
// `build`.
import router
import ./result { Result }
import ./result_link { read_result }
import ./worksheet { Fault, Worksheet }

pub type Handout = absent | sheet(Worksheet) | faulty(Fault) | result(Result) | unreadable_result

fn Handout.read(result: Text?, sheet: Text?) -> Handout {
  if result is some(code) {
    return :result(read_result(code) else return :unreadable_result)
  }

  text = sheet else return :absent
  :sheet(Worksheet.read(text) catch fault { return :faulty(fault) })
}

pub live current = Handout.read(router.query("result"), router.query("sheet"))

// Back returns to it.
pub fn put_away() {
  if @current is not :absent { router.push("?") }
}
