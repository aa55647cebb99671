// What --resume needs, and what it refuses.
import file_details
import server/scenarios { CommandResult, main_host, run_command, write_file }
import /src/model { Sketch }
import ./support/files { exists, has_spill, leave_free, recording, remove, with_edits }
import ./support/formats {
  audio_of, command, command_for, frame_size, original, recuts, resume_without_edits, retake,
  with_silence,
}
import ./support/moments {
  Change, Stop, after_first_round, run_with_failure, run_with_failures, stop_run,
}
import ./support/results { figure, refusal }

test "only the run that was cut short can be resumed" with scenarios {
  edits = model.edit_list_text(recuts[1])
  resume = "{command} --resume"
  with_edits(edits, () => {
    expect run_command(resume) == refusal("there's no unfinished run to resume")
    stop_run(command, after_first_round)
    half_done = recording()
    expect run_command("{command} {each("-n", "--in-memory")}").exit_code == 3

    different = refusal("these edits, clips or options aren't those of the unfinished run")
    expect run_command("{resume} --block 8K") == different
    write_file("edits", "{edits}\ncut 23 24")
    expect run_command(resume) == different
    expect recording() == half_done

    write_file("edits", edits)
    write_file("show", original())
    expect run_command(resume) == refusal("show has changed since the unfinished run")
    write_file("show", half_done)
    expect run_command(resume) == CommandResult {}
    expect recording() == audio_of(model.render(recuts[1]))
  })
}

test "a run whose edits were piped in can be finished" with scenarios {
  with_edits("", () => {
    main_host().edit_disk(disk => { disk.failing_changes = after_first_round.gaps })
    expect run_command(command.replace("edits", "-"), input: "cut 0 1").exit_code == 3
    expect run_command(resume_without_edits) == CommandResult {}
    expect recording() == original()[frame_size..]
  })
}

// The comment's length moves the end of the list across a few pages.
test "wherever any run stopped, it can be finished without its edit list" (
  sketches: List<Sketch>,
  comment_size: u16,
  failures: [Change; 2],
) with scenarios {
  set_time_limit(120s)
  edits = model.without_conflicts([Sketch.move(0, 11, 24)] + sketches.first_items(4))
  with_edits("#{"é".repeat(comment_size % 5000)}\n{model.edit_list_text(edits)}", () => {
    leave_free(figure(run_command("{command} -n").stdout, "extra disk space"))
    if run_with_failure(command, failures[0]) != 3 { return }
    remove("edits")
    exit_code = run_with_failure(resume_without_edits, failures[1])
    scenarios.power_loss()
    is_called_off = exit_code != 0 and not has_spill()
    if has_spill() { expect run_command(resume_without_edits) == CommandResult {} }
    expect recording() == if is_called_off { original() } else { audio_of(model.render(edits)) }
  })
}

test "if the saved edit list is damaged, the run can be finished by giving it again"
    with scenarios {
  with_edits("cut 0 1", () => {
    stop_run(command, after_first_round)
    main_host().edit_disk(disk => { disk.files["show.spill"][8192 + 12] ^= 1 })
    expect run_command(resume_without_edits)
      == refusal("the spill file has no copy of the edits, so give EDITS")
    expect run_command("{command} --resume") == CommandResult {}
    expect recording() == original()[frame_size..]
  })
}

test "a spill file is private, and its folder needn't be readable" with scenarios {
  with_edits("cut 0 1", () => {
    write_file("box/show", original())
    main_host().run_function(() => file_details.chmod("box", 0o300))
    stop_run(command_for("box/show"), after_first_round)
    details = main_host().run_function(() => file_details.metadata("box/show.spill", follow: false))
    expect details?.mode == 0o600
    expect run_command(command_for("box/show", "--resume")) == CommandResult {}
    expect not exists("box/show.spill")
  })
}

test "a recording whose size has changed, or a damaged spill file, isn't resumed" with scenarios {
  with_edits(model.edit_list_text(recuts[1]), () => {
    stop_run(command, after_first_round)
    (changed, advice) = if each(true, false) {
      (
        recording() + original(),
        ": it has grown. Save the new audio at its end, and cut it back to 24000 bytes",
      )
    } else {
      (copy recording()[..23_000], "")
    }

    write_file("show", changed)
    expect run_command("{command} --resume")
      == refusal("show has changed since the unfinished run{advice}")
    write_file("show.spill", original())
    expect run_command("{command} --resume")
      == refusal("show.spill is damaged, or isn't a spill file")
    expect recording() == changed
  })
}

test "a backup that's put back isn't taken for the half-edited recording" with scenarios {
  // The edit starts in the second page of its first block.
  arguments = "{command} --block 8K"
  with_edits("cut 5 6", () => {
    stop_run(arguments, Stop { gaps: [26], step: :park(2) })
    write_file("show", original())
    expect run_command("{arguments} --resume")
      == refusal("show has changed since the unfinished run")
    expect recording() == original()
  })
}

type StandIn = backup | earlier_copy | another_take | longer_take

test "whatever has taken the recording's place, resuming edits it rightly or leaves it alone" (
  sketches: List<Sketch>,
  silence: [model.Point; 2],
  failures: [Change; 2],
  has_large_block: Bool,
) with scenarios {
  set_time_limit(120s)
  kind = each(StandIn.all)
  edits = model.without_conflicts([Sketch.move(0, 11, 24)] + sketches.first_items(3))
  arguments = "{command} --block {if has_large_block { "8K" } else { "4K" }}"
  with_edits(model.edit_list_text(edits), () => {
    backup = with_silence(model.render([]), silence)
    write_file("show", backup)
    if run_with_failures(arguments, [failures[0] % 40, 0]) != 3 { return }
    earlier = recording()
    if kind is :earlier_copy and run_with_failure("{arguments} --resume", failures[1]) != 3 {
      return
    }

    (stand_in, expected) = match kind {
      :backup => (backup, with_silence(model.render(edits), silence))
      :earlier_copy => (earlier, with_silence(model.render(edits), silence))
      :another_take => (retake(model.render([])), retake(model.render(edits)))
      :longer_take => (backup + original()[..500], List<u8>())  // It can only be refused.
    }

    write_file("show", stand_in)
    exit_code = run_command("{arguments} --resume").exit_code
    expect (exit_code, recording()) == if exit_code == 0 { (0, expected) } else { (1, stand_in) }
  })
}
