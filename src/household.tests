// Adding, renaming and removing the people of a household.
import tasks
import server/scenarios
import ./main { play }
import ./scenes { regular }

with scenarios

const taken = "Someone in your household already has that name."

test "names differ within a household, including the member's and those of anyone removed" {
  play(() => {
    ann = regular("ann")
    (mina, dad) = (ann.add("Mina"), ann.add("Dad"))
    for name in ["ANN", "Mi na", "mi\u{200b}na"] {
      expect ann.add(name) fails e and e.message == taken
      expect ann.client.send(Server.household.rename(dad, Edit.of("Dad", Text(name)))) fails e
        and e.message == taken
    }

    expect ann.rename("M INA") fails e and e.message == taken
    ann.client.send(Server.household.remove(dad))
    expect ann.rename("dad") fails e and e.message.contains("Someone you removed")
    expect ann.client.send(Server.household.rename(mina, Edit.of("Mina", "Dad"))) fails e
      and e.message.contains("Someone you removed")
    expect ann.client.send(Server.household.rename(dad, Edit.of("Dad", "Pa"))) fails e
      and e.message == "That person has been removed from your household."

    // Anyone may respell their own name, and another household's don't matter.
    ann.rename("Ann")
    _ = ann.client.send(Server.household.rename(mina, Edit.of("Mina", "Mi Na")))
    _ = regular("bo").add("Mina")
    expect ann.relatives() == ["Mi Na"]
  })
}

test "a removed person's name brings them back, within the eight" {
  play(() => {
    ann = regular("ann")
    dad = ann.add("Dad")
    ann.client.send(Server.household.remove(dad))
    children = List.filled_by(8, i => ann.add("Child {i}"))
    expect not children.has(dad)
    expect ann.add(each("Dad", "Mum")) fails e and e.message == "You can add up to eight people."
    ann.client.send(Server.household.remove(children[0]))
    expect ann.add("D AD") == dad
    expect ann.relatives() == List.filled_by(7, i => "Child {i + 1}") + ["D AD"]
  })
}

test "of requests that race for one name or for the last place, just one is accepted" {
  play(() => {
    ann = regular("ann")
    (others, names) = each((0, ["Mina", "mi na"]), (7, ["Mina", "Dad"]))
    for i in 0..others { _ = ann.add("Child {i}") }
    attempts = names.map(name => ann.client.new_call(Server.household.add(Text(name))))
    replies = simulate(only: [], () => tasks.map_index(attempts.size, i => attempts[i].send()))
    expect replies.map(reply => reply.status()).sorted() == [200, 400]
    expect ann.relatives().size == others + 1
  })
}
