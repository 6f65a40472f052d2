import ./samples { barge, loaded, pupil, spot }

type Tabs = Int where 1 <= it <= 5
type Errand = mark | undo | add_pupil | add_bench | remove(Tabs) | carry_aft(Tabs)

test "the register calls the first pupil who's waiting, whatever else is done" (
  errands: List<Errand>,
) {
  // Pupils wait along the port edge, and are called to the starboard one.
  var state = App.new(loaded(barge, [], List.filled(6, pupil(spot(500, -150)))))
  state.show_situation(each(Situation.all))
  for errand in errands {
    waiting =
      state.boat.pupils.find_where(each => each.spot(state.situation).across < 0) else return
    match errand {
      :mark => {
        state.move_cursor(0, 300)
        state.mark_next_pupil()
        expect state.selected == :pupil(waiting)
      }
      :undo => state.undo()
      :add_pupil => {
        state.move_cursor(0, -300)
        state.add_pupil()
      }
      :add_bench => state.add_object(:bench)
      :remove(tabs) => {
        state.select_next(tabs)
        state.remove_selected()
      }
      :carry_aft(tabs) => {
        state.select_next(tabs)
        state.pick_up()
        :carrying(thing) = state.mode else panic("there's a pupil to pick up")
        state.carry(thing, -20, 0)
        state.finish()
      }
    }
  }
}

type Action = mark | gather | add_pupil | add_bench | remove | step_forward | show(Situation)

test "one undo takes back exactly the action before it" (actions: List<Action>) {
  var state = App.new(loaded(barge, [], [pupil(spot(500, 0))]))
  for action in actions.first_items(20) {
    before = state
    match action {
      :mark | :gather if state.boat.pupils.is_empty() => continue
      :remove if state.selected is none => continue
      :mark => state.mark_next_pupil()
      :gather => state.gather_pupils()
      :add_pupil => state.add_pupil()
      :add_bench => state.add_object(:bench)
      :remove => state.remove_selected()
      :step_forward => {
        state.move_cursor(20, 0)
        continue
      }
      :show(situation) => {
        state.show_situation(situation)
        continue
      }
    }

    var undone = copy state
    undone.undo()
    expect undone.boat == before.boat and undone.next_pupil == before.next_pupil
    expect undone.past == before.past
  }
}
