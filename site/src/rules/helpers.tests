// What the tests of the rules share.
import time
import ./itemising { Piece }
import ./ledger { Issue, Ledger, Serial }
import ./survey { Lists, Survey }

// Each object is a line of an inventory from its label on, as in "212|Teapot|Porcelain". Their item
// codes are S1, S2 and so on.
pub fn lists(register: Str, objects: [Text], renumberings: Str = "") -> Lists {
  inventory = List.filled_by(objects.size, i => "S{i + 1}|A|{objects[i]}").join("\n")
  Lists { register, inventory, renumberings }
}

pub fn surveyed(register: Str, objects: [Text], renumberings: Str = "") -> Survey {
  Survey(lists(register, objects, renumberings))
}

pub fn pieces(name: Str, serials: [Serial]) -> List<Piece> {
  serials.map(serial => Piece { serial, name, material: "", size: "" })
}

pub fn issue_for(object: Str) -> Issue {
  Issue { object, description: "Key", date: time.Date.of(2027, 1, 9) else panic("that's a date") }
}
