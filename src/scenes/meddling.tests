// Whole games, whose saves are changed behind their backs.
import io
import server/scenarios {
  HostProcess, becomes_true, main_host, read_file, read_file_bytes, remove_file, set_disk_fault,
  wait, write_file,
}
import ../egg { Egg }
import ../game { Dig, Game }
import ../save { Save }
import ./stage {
  Ending, end, is_warned, play_long_dig, press, quit, save_2, screen, shelf_rows, start,
  start_afresh, with_folder,
}

with scenarios

// Makes a save whose row is "Egg 2  1 tag  best 1", and takes it out of the folder.
fn make_backup() -> List<u8> {
  first = start_afresh()
  play_long_dig(first)
  press(first, "\ry", "Score: 1 of")
  quit(first)
  second = start("2")
  play_long_dig(second)
  quit(second)
  backup = read_file_bytes(save_2) else panic("there's no save")
  remove_file(save_2)
  backup
}

fn move_in(contents: [u8]) {
  write_file("backup", contents)
  main_host().run_function(() => io.rename("backup", save_2) catch e { panic("{e}") })
}

test "a save that's restored during a game wins, and I'm told at my next change" {
  with_folder(() => {
    backup = make_backup()
    game = start_afresh()
    if each(true, false) { write_file(save_2, backup) } else { move_in(backup) }
    if each(true, false) { press(game, "d", "Not saved") } else { press(game, "\ry", "Egg 2 held") }
    expect is_warned(game)
    quit(game)
    expect read_file_bytes(save_2) == backup and shelf_rows() == ["Egg 2  1 tag  best 1"]
    quit(start("2", "x 11  y -9  z 0"))
  })
}

test "a save that's restored after my last change wins, and q asks" {
  with_folder(() => {
    backup = make_backup()
    game = start_afresh()
    play_long_dig(game)
    press(game, "a", "x 10  y -9  z 0")
    wait(2s)
    write_file(save_2, backup)
    press(game, "q", "Your tags will be lost")
    expect is_warned(game)
    game.type_text("y")
    expect game.wait_for_exit(1s) == 0 and shelf_rows() == ["Egg 2  1 tag  best 1"]
  })
}

test "a restored best score is kept, and saving goes on" {
  with_folder(() => {
    game = start_afresh()
    write_file(save_2, Save { egg: 2, best: 1 }.encode())
    press(game, "d", "x 1  y 0  z 0")
    quit(game)
    expect not game.terminal_output().contains("Not saved") and game.stderr() == ""
    expect shelf_rows() == ["Egg 2  0 tags  best 1"]
  })
}

fn remove_folder() {
  main_host().run_function(() => io.remove_tree("digs") catch e { panic("{e}") })
}

fn remove_save_or_folder() {
  if each(true, false) { remove_file(save_2) } else { remove_folder() }
}

test "a dig that's removed is written again, however I leave" {
  with_folder(() => {
    game = start_afresh()
    play_long_dig(game)
    wait(2s)
    remove_save_or_folder()
    end(game, each(Ending.all))
    expect game.stderr() == "" and shelf_rows() == ["Egg 2  1 tag"]
  })
}

test "a best score that's removed is written again when I leave the comparison" {
  with_folder(() => {
    game = start_afresh()
    play_long_dig(game)
    press(game, "\ry", "Score: 1 of")
    wait(2s)
    remove_save_or_folder()
    if each(true, false) { press(game, "n", "Egg 3") } else { quit(game) }
    expect shelf_rows() == ["Egg 2  best 1"]
  })
}

test "if a removed dig can't be written again, q asks, and the game keeps trying" {
  with_folder(() => {
    game = start_afresh()
    play_long_dig(game)
    wait(2s)
    remove_save_or_folder()
    set_disk_fault(:full)
    press(game, "q", "Your tags will be lost")
    press(game, "n", "Not saved")
    set_disk_fault(:ok)
    expect becomes_true(1s, () => not is_warned(game)) and shelf_rows() == ["Egg 2  1 tag"]
  })
}

test "if a removed best score can't be written again, I'm told, even once I'm in the next egg" {
  with_folder(() => {
    game = start_afresh()
    press(game, "\ry", "Score: 0 of")
    remove_file(save_2)
    set_disk_fault(:full)
    if each(true, false) {
      press(game, "n", "Egg 3")
      expect is_warned(game)
    }

    quit(game)
    expect game.stderr() == "Not saved\n"
  })
}

test "an egg with no dig and no best score doesn't make its folder again" {
  with_folder(() => {
    game = start_afresh()
    remove_folder()
    quit(game)
    expect game.stderr() == "" and not main_host().edit_disk(disk => disk.is_folder("digs"))
  })
}

// There are few digs and scores, so that a copy often has the game's own.
type FewLetters = Int where 0 <= it <= 2
type FewPoints = Int where 0 <= it <= 2

// A dig here is the start of egg 2 with some letter, so the letter stands for it.
data Kept { letter: Int?, best: Int? }

fn Kept.is_empty(self) -> Bool { @letter is none and @best is none }

fn Kept.encode(self) -> List<u8> {
  fresh = Game.new(Egg.new(2)).dig()
  Save { egg: 2, dig: @letter.map(letter => Dig { ..fresh, letter }), best: @best }.encode()
}

fn kept_in(contents: [u8]?) -> Kept? {
  save = try Save.decode(2, try contents)
  Kept { letter: save.dig?.letter, best: save.best }
}

fn higher(first: Int?, second: Int?) -> Int? { [first, second].filter_map(best => best).max() }

type Step =
  | next_letter
  | open
  | copy_in(FewLetters?, FewPoints?)
  | copy_in_best(FewPoints?)
  | garble
  | remove_save
  | remove_folder

type Steps = List<Step> where it.size <= 6

// A plain model of what the player is owed, written from what README.md says of saves that are
// restored or removed.
data Owed {
  // What the game last read or saved, and what it has now.
  synced: Kept,
  playing: Kept,
  // What someone else has put in the file's place.
  copied: List<u8>? = none,
  has_file: Bool,
  is_unsaved: Bool = false,
  damaged: List<Text> = [],
}

// The game has had reason and time to look at the file.
fn Owed.settle(edit self) {
  if kept_in(@copied) is some(found) {
    if found.letter != @synced.letter { return }
    @playing.best = higher(@playing.best, found.best)
  } else if @copied is some(garbage) {
    @damaged.push(garbage.utf8_lossy())
  }

  @has_file = not @playing.is_empty() or kept_in(@copied) is not none
  (@synced, @copied, @is_unsaved) = (@playing, none, false)
}

fn Owed.check_folder(self) {
  if @copied is not none {
    expect read_file_bytes(save_2) == @copied
  } else if not @has_file {
    expect read_file_bytes(save_2) is none
  } else {
    expect kept_in(read_file_bytes(save_2)) == @synced
  }

  for index, garbage in @damaged {
    expect read_file("digs/egg-2.damaged-{index + 1}") == garbage
  }
}

fn Owed.copy_in(edit self, contents: [u8]) {
  write_file(save_2, contents)
  @copied = copy contents
}

fn Owed.act(edit self, game: HostProcess, step: Step) {
  is_open = screen(game).contains("Egg 2 held")
  match step {
    :next_letter => if not is_open {
      game.type_text("]")
      (@playing.letter, @is_unsaved) = ((@playing.letter else 0) + 1, true)
    }
    :open => if not is_open {
      game.type_text("\ry")
      (@playing, @is_unsaved) = (Kept { letter: none, best: higher(@playing.best, 0) }, true)
    }
    :copy_in(letter, best) => @copy_in(Kept { letter, best }.encode())
    :copy_in_best(best) => @copy_in(Kept { letter: @synced.letter, best }.encode())
    :garble => @copy_in("garbage {@damaged.size}")
    :remove_save => {
      remove_file(save_2)
      (@copied, @has_file) = (none, false)
    }
    :remove_folder => {
      remove_folder()
      (@copied, @has_file, @damaged) = (none, false, [])
    }
  }
}

test "whatever happens to the save, no dig or best score is lost unless I'm told" (
  letter: FewLetters?,
  best: FewPoints?,
  steps: Steps,
  goes_to_next_egg: Bool,
  ending: Ending,
) {
  set_time_limit(120s)
  with_folder(() => {
    // With another egg on the shelf, the help doesn't come up.
    write_file("digs/egg-9.save", Save { egg: 9, best: 0 }.encode())
    first = Kept { letter, best }
    if not first.is_empty() { write_file(save_2, first.encode()) }
    game = start("2")
    var owed = Owed { synced: first, playing: first, has_file: not first.is_empty() }
    for step in steps {
      owed.act(game, step)
      wait(1s)
      if owed.is_unsaved { owed.settle() }
      owed.check_folder()
      expect is_warned(game) == owed.is_unsaved
    }

    if goes_to_next_egg and screen(game).contains("Egg 2 held") { press(game, "n", "Egg 3") }
    end(game, ending)
    owed.settle()
    owed.check_folder()
    expect game.stderr() == if owed.copied is none { "" } else { "Not saved\n" }
  })
}
