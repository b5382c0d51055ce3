// What's typed reaches copy.json, whatever goes wrong.
import tasks
import server/scenarios { becomes_true, main_host, power_loss, read_file, write_file }
import ../deck { Deck }
import ../folder
import ../main { save_interval }
import ../testing/keys { ctrl_c, ctrl_q, ctrl_u, ctrl_x, tab }
import ../testing/machine { count_in_export, open_sample, press, saved_deck, screen, with_sample }

test "what was typed is there again after quitting, Ctrl-C, a hangup or a kill" with scenarios {
  with_sample(
    () => for way in 0..4 {
      process = open_sample()
      press(process, "{ctrl_u}Draft {way}", "Draft {way}")
      match way {
        0 => process.type_text(ctrl_q)
        1 => process.type_text(ctrl_c)
        2 => process.signal(:hup)
        else => {
          _ = tasks.sleep(save_interval * 2)
          process.signal(:kill)
        }
      }

      expect process.wait_for_exit(10s) is not none
      again = open_sample()
      expect screen(again).contains("Draft {way}") and screen(again).contains("Winter sale now on")
      again.type_text(ctrl_q)
      expect again.wait_for_exit(1s) == 0
    }
  )
}

test "what was typed is saved even if the terminal goes away" with scenarios {
  with_sample(() => {
    process = open_sample()
    process.type_text("{ctrl_u}Precious")
    _ = tasks.sleep(10ms)
    expect saved_deck().headlines[0] != "Precious"  // The timed save hasn't come round yet.

    if each(false, true) { process.close_output() }
    process.close_input()
    expect process.wait_for_exit(10s) is not none
    expect saved_deck().headlines[0] == "Precious"
  })
}

test "editing one wording leaves any others exactly as they were" (texts: [Text; 3])
    with scenarios {
  with_sample(() => {
    written = Deck {
      headlines: ["Sale", "a{texts[0]}"],
      bodies: ["b{texts[1]}"],
      small_print: texts[2],
    }

    write_file("sale/copy.json", folder.deck_json(written))
    write_file("sale/data.csv", "town,product,price\nEly,sofa,£5\n")
    process = open_sample()
    process.type_text("!{tab.repeat(5)}{ctrl_q}")
    expect process.wait_for_exit(1s) == 0
    expect saved_deck() == Deck { ..written, headlines: ["Sale!", written.headlines[1]] }
  })
}

test "an export doesn't leave what was just typed to the timed save" with scenarios {
  with_sample(() => {
    process = open_sample()
    process.type_text("{ctrl_u}Precious{ctrl_x}")
    for _ in 0..100 {
      if read_file("sale/final.txt") is none { _ = tasks.sleep(1ms) }
    }

    process.signal(:kill)
    expect count_in_export("Precious") == 30
    expect saved_deck().headlines[0] == "Precious"
  })
}

test "a full disk is reported, and the copy is saved once there's room" with scenarios {
  with_sample(() => {
    process = open_sample()
    main_host().edit_disk(disk => disk.free_bytes = 0)
    press(process, "{ctrl_u}Precious", "your copy isn't saved")
    press(process, ctrl_x, "can't export")

    main_host().edit_disk(disk => disk.free_bytes = 1 << 20)
    expect becomes_true(2s, () => not screen(process).contains("isn't saved"))
    expect read_file("sale/copy.json") is some(saved) and saved.contains("Precious")
  })
}

test "copy that can't be saved at the end is printed" with scenarios {
  with_sample(() => {
    process = open_sample()
    main_host().edit_disk(disk => disk.free_bytes = 0)
    process.type_text("{ctrl_u}Precious{ctrl_q}")
    expect process.wait_for_exit(1s) == 1 and process.stdout().contains(`"Precious"`)
  })
}

test "whatever fails during a save, the copy is the old one or the new one" with scenarios {
  with_sample(() => {
    write_file("sale/data.csv", "town,product,price\nEly,sofa,£5\n")
    before = saved_deck()
    var after = copy before
    after.headlines[0].add("!")

    process = open_sample()
    simulate(() => {
      process.type_text("!{ctrl_q}")
      _ = process.wait_for_exit(1m)
    })

    power_loss()
    expect saved_deck() == after or (saved_deck() == before and process.exit_code() != 0)
  })
}
