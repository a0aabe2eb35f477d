import test_tabs { css }
import server/scenarios { anonymous, kill, start }
import ./main { play }
import ./helpers/decisions { approve_each_singly }
import ./helpers/users { joined, signed_in }
import ./helpers/writing { add_misunderstanding, description }

test "a teacher adds a misunderstanding, and a colleague sees it" with scenarios, test_tabs {
  play(() => {
    (ann, bo) = (joined("ann").open_tab("/misunderstandings"), joined("bo"))
    ann.click("Add a misunderstanding")
    ann.type("Name", "Adds across")
    ann.type(css("#topic"), "Fractions")
    ann.type("What the student does", "Adds the tops, and then the bottoms.")
    ann.click("Add")
    expect ann.has_text(css("main"), "waiting for a department head")

    tab = bo.open_tab("/misunderstandings")
    expect tab.texts(css("tbody a")) == ["Adds across"]
      and tab.texts(css("tbody .badge")) == ["Waiting"]
    tab.click("Adds across")
    expect tab.is_visible("Adds the tops, and then the bottoms.")
    expect not tab.is_visible("Edit") and not tab.is_visible("Delete")
  })
}

test "two misunderstandings can't share a name, however it's capitalized" with scenarios {
  play(() => {
    ann = joined("ann")
    _ = ann.send(Server.misunderstandings.add(description("Adds across")))
    expect ann.send(Server.misunderstandings.add(description(" adds  ACROSS"))) fails e
      and e.message == "The guide already has a misunderstanding with that name."
  })
}

test "an addition that's sent again after a crash is saved once" with scenarios {
  play(() => {
    ann = joined("ann")
    same_call = ann.with_header("idempotency-key", "first")
    _ = same_call.send(Server.misunderstandings.add(description("Adds across")))
    kill()
    start([])
    _ = same_call.send(Server.misunderstandings.add(description("Adds across")))
    expect ann.send(Server.misunderstandings.list()).size == 1
    expect anonymous().send(Server.misunderstandings.list()) fails e and e.kind is :signed_out
  })
}

test "its author edits a misunderstanding, and then deletes it" with scenarios, test_tabs {
  play(() => {
    ann = joined("ann")
    tab = ann.open_tab(
      "/misunderstandings/{ann.send(Server.misunderstandings.add(description("Ads")))}"
    )
    tab.click("Edit")
    tab.type("Name", " ")
    tab.click("Save")
    expect tab.is_visible("Enter a name of up to 80 characters.")
    tab.type("Name", "Adds across")
    tab.click("Save")
    expect tab.texts(css("h1")) == ["Adds across"]

    tab.click("Delete")
    tab.click("Delete it")
    expect tab.address() == "/misunderstandings" and tab.is_visible("Nobody has added one yet.")
  })
}

test "a teacher's change to any part of a misunderstanding is saved, and waits for a head"
    with scenarios {
  play(() => {
    ann = joined("ann")
    id = add_misunderstanding(ann, "Adds across")
    approve_each_singly(signed_in("admin"))
    was = description("Adds across")
    now = each(
      Description { ..was, name: "Adds straight across" },
      Description { ..was, topic: "Number" },
      Description { ..was, method: "Adds the tops." },
      Description { ..was, advice: "Estimate first." },
    )
    _ = ann.send(Server.misunderstandings.update(id, Edit.of(was, now)))
    page = ann.send(Server.misunderstandings.page(id))
    expect page.misunderstanding.description == now and page.standing.status is :waiting
  })
}

test "only its author or a head can change or delete a misunderstanding" with scenarios {
  play(() => {
    (ann, bo, head) = (joined("ann"), joined("bo"), signed_in("admin"))
    id = ann.send(Server.misunderstandings.add(description("Adds across")))
    seen = bo.send(Server.misunderstandings.page(id)).misunderstanding
    renaming = Server.misunderstandings.update(id, Edit.of(seen.description, description("Other")))
    expect bo.send(renaming) fails e and e.kind is :forbidden
    expect bo.send(Server.misunderstandings.delete(Seen.of(seen))) fails e and e.kind is :forbidden

    _ = head.send(renaming)
    standing = ann.send(Server.misunderstandings.page(id)).standing
    expect standing.author == "ann" and standing.status is :waiting
    expect ann.send(Server.misunderstandings.delete(Seen.of(seen))) fails e
      and e.code == "changed_elsewhere"
  })
}
