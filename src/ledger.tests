// The server works out misses from the record. This plays generated weeks against it, and compares
// it with the plain way of doing it, which is to keep a tally for each member.
import server/scenarios
import ../share/span { Span }
import ./away
import ./main { play }
import ./overview
import ./plan
import ./scenes { Cook, Person, march, next_day, regular, volunteer }

type Habit =
  | stays_in_bed
  | changes_their_mind_twice
  | comes
  | comes_after_closing
  | gives_up_early
  | gives_up_late
  | is_away

type Kitchen = serves | calls_off | is_closed | never_starts

// Whatever their habit, someone who hasn't come may be ticked off by mistake. The tally ignores it.
type WrongTick = isnt_made | undone_at_once | undone_after_closing

data Turn { habit: Habit, wrong_tick: WrongTick, resumes: Bool }

// A day is only unusual for the kitchen if both of its values agree, so that most days are served.
data Day { kitchen: (Kitchen, Kitchen), turns: [Turn; 2] }

fn Day.kitchen_does(self) -> Kitchen {
  if @kitchen.0 == @kitchen.1 { @kitchen.0 } else { :serves }
}

test "orders rest just as a tally of misses says" (days: [Day; 12]) with scenarios {
  set_time_limit(120s)
  play(() => {
    (cook, members) = (volunteer(), [regular("ann"), regular("bo", :rolls)])
    var tallies = [0, 0]
    for i, day in days {
      plan_ahead(cook, members, day, date: i + 2)
      next_day()
      for m, member in members {
        if day.turns[m].resumes and tallies[m] == 3 {
          member.resume()
          tallies[m] = 0
        }
      }

      is_due = [0, 1].map(m => {
        tallies[m] < 3
          and day.turns[m].habit is not :is_away
          and day.kitchen_does() is not :is_closed
      })

      expect cook.cooked() == is_due.map(it => if it { 1 } else { 0 })
      if day.kitchen_does() is :serves | :calls_off {
        run_morning(cook, members, is_due, day, date: i + 2)
        for m in 0..2 {
          if is_due[m] {
            tallies[m] = next_tally(tallies[m], day.turns[m].habit, day.kitchen_does())
          }
        }
      }

      for m, member in members {
        shown = member.client.send(Server.overview.mine())
        expect shown.missed.size == tallies[m] and shown.is_resting == (tallies[m] == 3)
      }
    }
  })
}

fn next_tally(tally: Int, habit: Habit, kitchen: Kitchen) -> Int {
  match (habit, kitchen) {
    (:comes, _) | (:comes_after_closing, :serves) => 0
    (:stays_in_bed | :changes_their_mind_twice, :serves) => tally + 1
    else => tally
  }
}

fn plan_ahead(cook: Cook, members: [Person], day: Day, date: Int) {
  that_day = Span { first: march(date), last: march(date) }
  if day.kitchen_does() is :is_closed { cook.client.send(Server.plan.close_kitchen(that_day, "")) }
  for m, member in members {
    if day.turns[m].habit is :is_away { member.client.send(Server.away.add(that_day)) }
  }
}

fn run_morning(cook: Cook, members: [Person], is_due: [Bool], day: Day, date: Int) {
  due = [0, 1].filter(m => is_due[m]).map(m => (copy members[m], day.turns[m].habit))
  for (member, habit) in due {
    if habit is :gives_up_early | :changes_their_mind_twice { member.give_up(date) }
  }

  cook.start()
  for (member, habit) in due {
    match habit {
      :comes => cook.tick(member)
      :gives_up_late => member.give_up(date)
      :changes_their_mind_twice => member.take_back(date)
      else => {}
    }
  }

  var to_undo = List<Person>()
  for m, member in members {
    Turn { habit, wrong_tick, .. } = day.turns[m]
    if not is_due[m] or habit is :comes or wrong_tick is :isnt_made { continue }
    cook.tick(
      member,
      from: if habit is :gives_up_early | :gives_up_late { :given_up } else { :waiting },
    )
    if wrong_tick is :undone_after_closing and day.kitchen_does() is :serves {
      to_undo.push(member)
    } else {
      cook.undo_tick(member)
    }
  }

  if day.kitchen_does() is :calls_off { return cook.call_off() }

  cook.close()
  for member in to_undo { cook.undo_tick(member) }

  for (member, habit) in due {
    if habit is :comes_after_closing { cook.tick(member) }
  }

  expect cook.spare().sum() == due.count(((_, habit)) => habit is not :comes | :comes_after_closing)
}
