// Lists of chores, and the rounds of swaps that they lead to.
import tasks
import server/scenarios
import ../main { with_server }
import ./flat { circle_of_three, Flat, three_in_play }
import ./players { quartet, send, trio }

with scenarios

test "those who miss a circle point again" {
  with_server(() => {
    flat = Flat.at_pointing()
    flat.point(["cooking"; 4])
    expect flat.news("ann").ends_with("""
      Everyone points!
          ann keeps cooking
          bob points at ann's cooking
          cat points at ann's cooking
          dan points at ann's cooking
      {three_in_play}
      """)
    expect flat.news("bob").ends_with("""
      {three_in_play}You have laundry, for 4 misery. You'd rather have: vacuuming 2, ironing 3.
      > In secret: point CHORE. You may give several, best first. To keep yours, point laundry.

      """)

    flat.ask("bob", "point vacuuming")
    flat.ask("cat", "point ironing")
    expect flat.ask("dan", "point laundry").contains("{circle_of_three}\nYour misery is 2 today")
    for name in trio {
      expect flat.news(name).contains("Your misery is {if name == "ann" { 1 } else { 2 }} today")
    }
  })
}

test "with next choices, rounds follow at once, and unused choices stay secret" {
  with_server(() => {
    told = [("barn", "c, i, l", "c l v"), ("flat", "c i", "c l")].map(((house, cats, dans)) => {
      flat = Flat.at_pointing(house: house)
      flat.ask("ann", "point c")
      flat.ask("bob", "point c v")
      rest = if house == "barn" { ", then laundry" } else { "" }
      expect flat.ask("cat", "point {cats}") == "You point at cooking, then ironing{rest}.\n"
      news = [flat.ask("dan", "point {dans}")] + trio.map(name => flat.news(name))
      for seat, each in news {
        expect each.contains("{three_in_play}{circle_of_three}")
          and not each.contains("point CHORE")
        expect each.contains("Your misery is {if seat == 1 { 1 } else { 2 }} today")
      }

      news[1]
    })

    expect told[0] == told[1]
  })
}

test "when all give their lists at once, each round is played once" {
  with_server(() => {
    flat = Flat.at_pointing()
    lines = ["point c\n", "point c v\n", "point c i l\n", "point c l v\n"]
    replies =
      simulate(only: [], () => tasks.map_index(4, i => send(flat.player(quartet[i]), lines[i])))
    for reply in replies {
      expect reply.count("Everyone points!") == 1
        and flat.renamed(reply).count(circle_of_three) == 1
    }
  })
}

test "a list can be replaced while a round waits" {
  with_server(() => {
    flat = Flat.at_pointing()
    flat.point(["cooking", "vacuuming", "cooking", "laundry"])
    expect flat.ask("bob", "point ironing") == "You point at ironing.\n"
    expect flat.ask("cat", "point laundry").contains("""
      A circle closes: bob -> dan -> bob.
      Today ann does cooking, bob does ironing, cat does vacuuming, dan does laundry.
      Your misery is 4 today
      """)
    for (name, misery) in [("ann", 1), ("bob", 3), ("dan", 2)] {
      expect flat.news(name).contains("Your misery is {misery} today")
    }
  })
}

test "a refused list leaves the earlier one, and a day without a circle says so once" {
  with_server(() => {
    flat = Flat.at_pointing()
    flat.ask("bob", "point c l")
    expect flat.ask("bob", "point v v") == "Sorry, a chore may only be on your list once.\n"
    expect flat.ask("bob", "point c bins") == "Sorry, nobody was dealt that chore today.\n"
    expect flat.ask("bob", "point l c")
      == "Sorry, your own chore may only come last on your list.\n"
    expect flat.ask("bob", "look").contains("\nYou point at cooking, then laundry.\n")
    expect flat.ask("ann", "point ironing") == "Sorry, you ranked that chore worse than your own.\n"

    flat.ask("ann", "point c")
    flat.ask("cat", "point c v")
    news = flat.ask("dan", "point c i")
    expect news.count("nobody escapes") == 1 and news.contains("""
      Round 2!
          bob keeps laundry
          cat keeps vacuuming
          dan keeps ironing
      No circle closes, so nobody escapes.
      Today
      """)
  })
}

// Ann has the toilet, bob dishes and cat ironing. Outside a point, "to" is the toilet.
fn flat_with_toilet() -> Flat {
  flat = Flat.at_pointing(rankings: ["di to ir bi co la sh va"; 3], writings: [
    "i 4", "d 8", "to 5", "b 1", "c 2", "l 3", "s 6",
  ])
  for name in trio {
    expect flat.ask(name, "look").contains("dishes 1, toilet 2, ironing 3")
  }

  flat
}

const leave_it_out =
  "Sorry, leave out the word to or at, and just name chores. t stands for the toilet.\n"

test "a point with the word to or at is refused, and the others hear nothing" {
  with_server(() => {
    flat = flat_with_toilet()
    for line in ["point to dishes", "point at dishes", "point dishes TO", "point to"] {
      expect flat.ask("cat", line) == leave_it_out
    }

    expect flat.news("ann") == "" and flat.news("bob") == ""
    look = flat.ask("cat", "look")
    expect look.contains("ann has toilet, bob has dishes, cat has ironing.\n")
    expect look.contains("\nWaiting for ann, bob, cat.\n")
  })
}

test "a point with the word to leaves the earlier list, and t or toi is the toilet" {
  with_server(() => {
    flat = flat_with_toilet()
    expect flat.ask("cat", "point dishes\npoint to dishes")
      == "You point at dishes.\n{leave_it_out}"
    expect flat.ask("cat", "look").contains("\nYou point at dishes.\n")
    for line in ["point t d", "point toi d"] {
      expect flat.ask("cat", line) == "You point at toilet, then dishes.\n"
    }
  })
}

test "a list with two faults gets one reason" {
  with_server(() => {
    flat = Flat.at_pointing()
    expect flat.ask("bob", "point mop to") == leave_it_out
    expect flat.ask("bob", "point bins mop") == "Sorry, that isn't one of the chores.\n"
    expect flat.ask("bob", "point l bins") == "Sorry, nobody was dealt that chore today.\n"
    expect flat.ask("ann", "point c i") == "Sorry, you ranked that chore worse than your own.\n"
  })
}
