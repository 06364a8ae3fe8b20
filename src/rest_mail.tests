import server/scenarios { Checkpoint, checkpoint, set_peer, wait }
import ./kitchen
import ./main { play }
import ./orders
import ./overview
import ./scenes { Cast, march, regular, two_households, volunteer }

test "a member is mailed once when their order rests, and nobody else is" with scenarios {
  play(() => {
    (cook, _, bo) = (volunteer(), regular("ann"), regular("bo"))
    since = checkpoint()
    cook.serve_twice()
    wait(1m)
    expect since.outgoing_calls("MAIL").is_empty()

    cook.serve_twice([copy bo])
    wait(1m)
    expect since.outgoing_calls("MAIL").size == 1
    expect since.outgoing_calls("MAIL ann@example.com")[0].contains("https://app.example")
  })
}

test "a member is also mailed if undoing a wrong tick rests their order" with scenarios {
  play(() => {
    (cook, ann) = (volunteer(), regular("ann"))
    cook.serve_twice()
    cook.serve([copy ann])
    since = checkpoint()
    cook.on(3).undo_tick(ann)
    cook.on(3).mark(ann, :waiting, :waiting)
    wait(1m)
    expect since.outgoing_calls("MAIL ann@example.com").size == 1
  })
}

test "a mail that was held up isn't sent once the member has been ticked off" with scenarios {
  play(() => {
    (cook, ann) = (volunteer(), regular("ann"))
    cook.serve_twice()
    since = checkpoint()
    set_peer("smtp", :down)
    cook.start()
    cook.close()
    wait(1m)
    cook.tick(ann)
    set_peer("smtp", :ok)
    wait(15m)
    expect since.outgoing_calls("MAIL").is_empty()
  })
}

type Step = is_ticked | is_unticked | resumes

// Some steps are taken while the relay is down, and then it comes back.
test "after an outage, one mail goes just if a rest began and hasn't ended" (
  outages: [[Step; 3]; 2],
) with scenarios {
  set_time_limit(120s)
  play(() => {
    (cook, ann) = (volunteer(), regular("ann"))
    cook.serve_twice()
    cook.serve([copy ann])
    var was_resting = false
    for steps in outages {
      since = checkpoint()
      var is_owed_mail = false
      set_peer("smtp", :down, optional: true)
      for step in steps {
        _ = match step {
          :is_ticked =>
            cook.client.post_call(Server.kitchen.mark(ann.id, march(3), :waiting, :collected))
          :is_unticked =>
            cook.client.post_call(Server.kitchen.mark(ann.id, march(3), :collected, :waiting))
          :resumes => ann.client.post_call(Server.orders.resume())
        }

        is_resting = ann.client.send(Server.overview.mine()).is_resting
        is_owed_mail = is_resting and (is_owed_mail or not was_resting)
        was_resting = is_resting
      }

      set_peer("smtp", :ok, optional: true)
      wait(15m)
      expect since.outgoing_calls("MAIL").size == Int(is_owed_mail)
    }
  })
}

// ## Households

// Gives the names in each mail to that login.
fn names_mailed(since: Checkpoint, login: Str) -> List<Text> {
  mails = since.outgoing_calls("MAIL {login}@example.com")
  mails.map(it => ["Ann", "Bo", "Dad", "Mina"].filter(name => it.contains(name)).join(" ")).sorted()
}

test "a closing sends each member one mail, which names all of theirs who began to rest"
    with scenarios {
  play(() => {
    Cast { cook, ann, bo, .. } = two_households()
    _ = bo.add("Eun")
    since = checkpoint()
    for _ in 0..4 { cook.serve([copy ann]) }
    wait(1m)
    expect (names_mailed(since, "ann"), names_mailed(since, "bo")) == (["Dad Mina"], ["Bo"])
    expect since.outgoing_calls("MAIL").size == 2
  })
}

test "a mail that was held up names only those who are still resting" with scenarios {
  play(() => {
    Cast { cook, ann, mina, dad, bo } = two_households()
    cook.serve_twice([copy ann, copy bo])
    since = checkpoint()
    set_peer("smtp", :down)
    cook.serve([copy ann, copy bo])
    wait(1m)
    mina.resume()
    dad_is = each("resting", "resumed", "removed")
    if dad_is == "resumed" { dad.resume() }
    if dad_is == "removed" { dad.remove() }
    set_peer("smtp", :ok)
    wait(15m)
    expect names_mailed(since, "ann") == if dad_is == "resting" { ["Dad"] } else { [] }
  })
}

test "a later mail neither loses one that's held up nor repeats a name in it" with scenarios {
  play(() => {
    Cast { cook, ann, mina, dad, bo } = two_households()
    cook.serve([copy ann, copy bo])
    cook.serve([copy bo])
    since = checkpoint()
    set_peer("smtp", :down)
    cook.serve([copy bo])
    is_next_closing = each(true, false)
    if is_next_closing {
      cook.serve([copy bo])
    } else {
      cook.on(3).tick(mina)
      cook.on(3).undo_tick(mina)
    }

    set_peer("smtp", :ok)
    wait(15m)
    expect dad.overview().is_resting
    expect names_mailed(since, "ann")
      == if is_next_closing { ["Ann", "Dad Mina"] } else { ["Dad", "Mina"] }
  })
}
