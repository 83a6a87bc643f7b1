// What the address holds, if it's a worksheet's link. That outranks `name` and `build`.
import router
import ./worksheet { Fault, Worksheet }

pub type Handout = absent | sheet(Worksheet) | faulty(Fault)

fn Handout.read(sheet: Text?) -> Handout {
  text = sheet else return :absent
  :sheet(Worksheet.read(text) catch fault { return :faulty(fault) })
}

pub live current = Handout.read(router.query("sheet"))

// Back returns to it.
pub fn put_away() {
  if @current is not :absent { router.push("?") }
}
