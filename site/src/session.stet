// The game that's being played, and the frame of it that's showing.
import router
import ./progress
import ./rules/game { Game }
import ./rules/generator { Crowd }
import ./rules/grid { Direction, Square }
import ./rules/hint { Hint }
import ./rules/party { Move, Party }
import ./rules/walk { Reach }
import ./settings
import ./speaker
import ./story/cast { Person }
import ./story/film { Frame }
import ./story/invitation { Invitation }
import ./story/narrator
import ./story/soundtrack

pub var invitation = requested()
pub var venue = @invitation.venue()
pub var game = Game(@venue.puzzle_without(requested_leaver()))

// While a guest is away, the game is only practice.
pub live away = cast.gone_home(@game.now.party)

// The game is always up to date. While a move is being shown, the picture lags behind it.
var moving_frame: Frame? = none
live resting_frame = Frame.still(@game.now.party, @game.now.heading, :rest)
pub live frame = @moving_frame else @resting_frame
pub live is_settled = @moving_frame is none

pub var remark: Text = narrator.opening
pub var hint: Hint? = none

// An address that names no room leads to the first one that hasn't been finished.
fn requested() -> Invitation {
  crowd = Crowd.from_name(router.query("crowd") else "") else Crowd.lively
  Invitation.from_seed(router.query("seed") else "", crowd)
    else Invitation.to_room(router.query("room")?.to_int() else 0)
    else Invitation.room(progress.first_unfinished_room() else 1)
}

fn requested_leaver() -> Person? { Person.from_name(try router.query("without")) }

// This is for the browser's Back and Forward.
task follow_address {
  restart on router.url

  (chosen, leaver) = (requested(), requested_leaver())
  if chosen != @invitation or leaver != @away { enter(chosen, leaver) }
}

pub fn accept(chosen: Invitation, without: Person? = none) {
  // This is where Back will lead, and an address that names no room moves on as you finish them.
  router.replace(@invitation.address(without: @away))
  if chosen == @invitation and without == @away { return restart() }
  enter(chosen, without)
  router.push(chosen.address(without: @away))
}

fn enter(chosen: Invitation, leaver: Person?) {
  settle()
  if chosen != @invitation { @venue = chosen.venue() }
  @invitation = chosen
  @game = Game(@venue.puzzle_without(leaver))
  @remark = narrator.opening
  @hint = none
}

pub fn step(direction: Direction) { play([:step(direction)]) }

// A wave that's `meant` for one person isn't made if someone else would answer it.
pub fn wave(direction: Direction, meant: Person? = none) {
  // A double click would otherwise wave at the person behind, which is usually the end of you, or
  // go ahead with a wave that has just been held back.
  is_still_waving =
    @frame.beat is :hesitate(_) | :wave | :reply(_, _) and @frame.heading == direction
  if is_still_waving { return }

  party = @game.now.party
  if party.status != :mingling { return }
  news = film.news_for_wave(@frame.party, party, direction)
  watcher = party.watcher(direction).map(i => cast.guest(party, i))
  if not news.is_empty() {
    show([Frame.still(party, direction, :hesitate(news))])
  } else if meant is not none and watcher != meant and watcher is some(other) {
    @remark = "{other.called} is in the way, and would think that you meant them."
  } else {
    play([:wave(direction)])
  }
}

// A click on someone waves at them, and a click on the floor walks there. It goes by the picture,
// since that's what the person was aiming at.
pub fn choose(square: Square) {
  if square == @frame.party.you { return }
  person = cast.standing_on(@frame.party, square) else return walk(square)
  if @game.now.party.you.direction_to(square) is some(direction) {
    wave(direction, meant: person)
  } else {
    @remark = "{person.called} isn't in your row or column."
  }
}

pub fn leave() {
  walk(@game.now.party.room.doormat(), and_then: [:step(:north)])
}

fn walk(goal: Square, and_then: List<Move> = []) {
  if Reach(@game.now.party).steps_to(goal) is some(steps) {
    play(steps + and_then)
  } else {
    @remark = "You can't get there from here."
  }
}

fn play(moves: [Move]) {
  before = copy @game.now.party
  if moves.is_empty() or before.status != :mingling { return }
  _ = @game.play(moves)
  show(film.shoot(before, moves))
  if @game.now.party.status == :gone and @away is none and @invitation is :room(number) {
    progress.record(number, @game.now)
  }
}

pub fn ask_for_hint() {
  if @game.now.party.status != :mingling { return }
  settle()
  found = Hint(@game.now.party)
  @hint = found
  @remark = narrator.whisper(@game.now.party, found)
}

pub fn undo() {
  shown = copy @frame.party
  if @game.undo() { squash_from(shown) }
}

pub fn restart() {
  shown = copy @frame.party
  if @game.restart() { squash_from(shown) }
}

fn squash_from(earlier: Party) { show([Frame { ..@resting_frame, earlier, beat: :squash }]) }

// A new move cuts short the showing of the last one, so nobody has to sit through a pause.
action show(frames: List<Frame>) {
  restart if running

  for next in frames {
    @moving_frame = next
    if next.beat is :wave | :squash { @hint = none }
    @remark = narrator.comment(next)
    if settings.has_sound { speaker.play(soundtrack.notes(next)) }
    await sleep(next.length(settings.pause))
  }

  @moving_frame = none
}

fn settle() {
  show.stop()
  @moving_frame = none
}
