type Act = add(progress: u8, hash: Bool) | pop | ask(progress: u8)

test "an agenda agrees with a sorted list" (acts: List<Act>) {
  var agenda = Agenda(most_progress: 255 * 20), model = Map<i32, (Int, Bool)>()
  for act in acts {
    match act {
      :add(progress, hash) => {
        slot = agenda.add(u32(progress) * 20, u32(Int(hash)))
        expect not model.has(slot)
        model[slot] = (Int(progress) * 20, hash)
      }
      :pop => if agenda.pop() is some(ticket) {
        least = model.values().min()
        expect model.swap_remove(ticket.slot) == least
        expect (agenda.tied_with(ticket) is not none) == (model.values().min() == least)
      }
      :ask(progress) => expect agenda.has_behind(Int(progress) * 20)
        == model.values().any(((theirs, _)) => theirs <= Int(progress) * 20)
    }

    expect agenda.is_empty() == model.is_empty()
  }
}
