// Moving between fields, typing ties, and the help for the keys.
import tasks
import server/scenarios { write_file }
import ../testing/keys { click, ctrl_q, ctrl_r, ctrl_t, ctrl_u, ctrl_x, shift_tab, tab }
import ../testing/machine {
  exported, open_sample, press, sample_text, saved_deck, screen, with_sample,
}

test "a quick move back to the headline leaves the small print alone" with scenarios {
  with_sample(() => {
    before = saved_deck()
    process = open_sample()
    click_on_headline = click(6, 4)
    (away, back) = each((shift_tab, tab), (tab, shift_tab), (tab, click_on_headline[..]))
    process.type_text(away)
    if each(none, 20ms, 150ms) is some(gap) { _ = tasks.sleep(gap) }
    process.type_text(back)
    _ = tasks.sleep(10ms)
    shown = screen(process)
    expect shown.count("▸") == 1 and shown.lines()[2].contains("▸ Preferred")

    press(
      process,
      "{ctrl_u}New headline{ctrl_x}",
      "Wrote final.txt: 30 versions ready, 2 not ready",
    )
    var expected = copy before
    expected.headlines[0] = "New headline"
    expect saved_deck() == expected
  })
}

test "a phrase that's typed with no-break spaces is kept whole" with scenarios {
  with_sample(() => {
    write_file("sale/widths.csv", sample_text("widths.csv") + each("", "Sans Bold,U+00A0,278\n"))
    press(open_sample(), "{ctrl_u}Only five\u{a0}pounds{ctrl_x}", "Wrote final.txt")
    expect exported("Skyscraper", 1).headline == "Headline / Only / five\u{a0}pounds"
  })
}

test "a tie that's typed with Ctrl-T is exported, saved and shown again" with scenarios {
  with_sample(() => {
    process = open_sample()
    for help in ["ctrl+t tie", "ctrl+x export", "ctrl+r review versions", "ctrl+q quit"] {
      expect screen(process).contains(help)
    }

    press(process, "{ctrl_u}Get free delivery now{ctrl_x}", "Wrote final.txt")
    expect exported("Skyscraper", 1).headline == "Headline / Get free / delivery now"

    press(process, "{ctrl_u}Get free{ctrl_t}delivery now", "Get free‿delivery now")
    press(process, ctrl_x, "Wrote final.txt")
    expect exported("Skyscraper", 1).headline == "Headline / Get / free\u{a0}delivery / now"

    process.type_text(ctrl_q)
    expect process.wait_for_exit(1s) == 0
    expect saved_deck().headlines[0] == "Get free\u{a0}delivery now"
    expect screen(open_sample()).contains("Get free‿delivery now")
  })
}

test "tied words that are too wide are over, and not faulty" with scenarios {
  with_sample(() => {
    process = open_sample()
    press(process, "{ctrl_u}Winter{ctrl_t}sale{ctrl_t}now on", "Winter‿sale‿now on")
    expect screen(process).contains("24 used  8 over") and not screen(process).contains("faulty")
  })
}

test "the review's help has room for every key" with scenarios {
  with_sample(() => {
    process = open_sample()
    press(process, ctrl_r, "a next awkward")
    for help in ["n next not ready", "back", "ctrl+x export", "ctrl+q quit"] {
      expect screen(process).contains(help)
    }
  })
}
