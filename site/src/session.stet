// The game that's being played, and the frame of it that's showing.
import router
import ./progress
import ./rules/game { Game }
import ./rules/grid { Direction, Square }
import ./rules/hint { Hint }
import ./rules/party { Move, Party }
import ./settings
import ./speaker
import ./story/cast
import ./story/film { Frame }
import ./story/narrator
import ./story/response { Response }
import ./story/soundtrack
import ./visit { Visit }

pub var venue = Visit.from_address().invitation.venue()
pub var game = Game(@venue.puzzle_without(Visit.from_address().absentee))

// This goes by the game, since an address may ask to do without someone who has to stay.
pub live visit = Visit(@venue.invitation, absentee: cast.absentee(@game.now.party))

// The game is always up to date. While a move is being shown, the picture lags behind it.
var moving_frame: Frame? = none
live resting_frame = Frame.still(@game.now.party, @game.now.heading, :rest)
pub live frame = @moving_frame else @resting_frame
pub live is_settled = @moving_frame is none

pub var remark: Text = narrator.opening
pub var hint: Hint? = none

// This is for the browser's Back and Forward.
task follow_address {
  restart on router.url

  requested = Visit.from_address()
  if requested != @visit { enter(requested) }
}

pub fn accept(chosen: Visit) {
  // This is where Back will lead, and an address that names no room moves on as you finish them.
  router.replace(@visit.address())
  if chosen == @visit { return restart() }
  enter(chosen)
  router.push(@visit.address())
}

fn enter(chosen: Visit) {
  settle()
  if chosen.invitation != @venue.invitation { @venue = chosen.invitation.venue() }
  @game = Game(@venue.puzzle_without(chosen.absentee))
  @remark = narrator.opening
  @hint = none
}

pub fn step(direction: Direction) { play([:step(direction)]) }

pub fn wave(direction: Direction) {
  respond(response.to_wave(@frame, @game.now.party, direction))
}

pub fn choose(square: Square) { respond(response.to_click(@frame, @game.now.party, square)) }

pub fn leave() { respond(response.to_door(@game.now.party)) }

fn respond(decided: Response) {
  match decided {
    :play(moves) => play(moves)
    :hold_back(direction, news) => show([Frame.still(@game.now.party, direction, :hesitate(news))])
    :refuse(refusal) => @remark = narrator.explain(refusal)
    :ignore => {}
  }
}

fn play(moves: [Move]) {
  before = copy @game.now.party
  if moves.is_empty() or before.status != :mingling { return }
  _ = @game.play(moves)
  show(film.shoot(before, moves))
  if @game.now.party.status == :gone
      and @visit.absentee is none
      and @visit.invitation is :room(number) {
    progress.record(number, @game.now)
  }
}

pub fn ask_for_hint() {
  if @game.now.party.status != :mingling { return }
  settle()
  found = Hint(@game.now.party)
  @hint = found
  @remark = narrator.whisper(@game.now.party, found)
}

pub fn undo() {
  shown = copy @frame.party
  if @game.undo() { squash_from(shown) }
}

pub fn restart() {
  shown = copy @frame.party
  if @game.restart() { squash_from(shown) }
}

fn squash_from(earlier: Party) { show([Frame { ..@resting_frame, earlier, beat: :squash }]) }

// A new move cuts short the showing of the last one, so nobody has to sit through a pause.
action show(frames: List<Frame>) {
  restart if running

  for next in frames {
    @moving_frame = next
    if next.beat is :wave | :squash { @hint = none }
    @remark = narrator.comment(next)
    if settings.has_sound { speaker.play(soundtrack.notes(next)) }
    await sleep(next.length(settings.pause))
  }

  @moving_frame = none
}

fn settle() {
  show.stop()
  @moving_frame = none
}
