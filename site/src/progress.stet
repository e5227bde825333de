// All that's kept between visits: the game in hand at each level, and the best stars won there.
import json { Json, RawJson }
import ./game { BoxId, Game, Move, Stars }
import ./level { Level }

pub type Progress {
  games: Map<Level, Game> = Map(),
  best: Map<Level, Stars> = Map(),
  pub readonly last_level: Level = :club_run,
}
  claim every level, played in @games { played.box.level == level }
  // Stars are never lost, whatever happens to a later box.
  claim every method {
    every level: Level { @stars(level) >= old @stars(level) }
  }
  claim every method {
    every level, was in old @games { @games.get(level) is some(now) and moves_on(was, now) }
  }

pub Progress is Json { is_saved = true }

// A game only goes forward, and is only replaced once its case is open, by the next box.
spec fn moves_on(was: Game, now: Game) -> Bool {
  game.follows(was, now) or (was.outcome != :sealed and now.serial == was.serial + 1)
}

pub fn Progress.new() -> Progress { Progress {} }

// A save's parts, before any of them has been checked.
data Parts { games: RawJson?, best: RawJson?, last_level: RawJson? }
Parts is Json

// Nobody plays this many boxes or tries, so a larger count is damage. It may have no room to go up.
const largest_count = 1_000_000_000_000

// Reads a save. A part that's damaged or breaks a claim is left out, and the others are kept.
pub fn Progress.read(text: Str) -> Progress? {
  var kept = try decode(text)
  kept.games.retain(
    (_, played) => 1 <= played.serial <= largest_count and played.wrong_tries <= largest_count
  )
  kept
}

fn decode(text: Str) -> Progress? {
  if json.try_decode<Progress>(text) is some(whole) { return whole }
  parts = try json.try_decode<Parts>(text)
  var kept = read_part("last_level", parts.last_level?.text() else "")
  for entry in entries(parts.games) {
    for level, played in read_part("games", "[{entry.text()}]").games { kept.games[level] = played }
  }

  for entry in entries(parts.best) {
    for level, stars in read_part("best", "[{entry.text()}]").best { kept.best[level] = stars }
  }

  kept
}

// Reads one part as if it were a whole save, so that it's checked in the same way.
fn read_part(field: Str, value: Str) -> Progress {
  json.try_decode<Progress>("\{\"{field}\":{value}}") else Progress()
}

fn entries(list: RawJson?) -> List<RawJson> {
  json.try_decode<List<RawJson>>(list?.text() else "") else []
}

pub fn Progress.game(self, level: Level) -> Game {
  claim result.box.level == level

  @games.get(level) else Game(level, 1)
}

pub fn Progress.stars(self, level: Level) -> Stars { @best.get(level) else 0 }

pub fn Progress.visit(edit self, level: Level) {
  claim identical(self, Progress { ..old self, last_level: level })

  @last_level = level
}

// Makes a move on the box that the player meant it for. If another tab has replaced that box, the
// move is dropped.
pub fn Progress.play(edit self, id: BoxId, move: Move) {
  claim if old @game(id.level).serial != id.serial { identical(self, old self) }
  claim if old @game(id.level).serial == id.serial {
    identical(@game(id.level), after(old @game(id.level), move))
      and @stars(id.level) == max(old @stars(id.level), @game(id.level).stars())
  }

  claim every other: Level { other == id.level or is_alike_at(old self, self, other) }

  // Whichever box the page names, Undo alters none but the one that the change was made to.
  claim every level: Level {
    if move is :restore(earlier) and old @game(level).box_id() != earlier.id {
      identical(@game(level), old @game(level))
    }
  }

  var played = @game(id.level)
  if played.box_id() != id { return }
  played.play(move)
  @best[id.level] = max(@stars(id.level), played.stars())
  @games[id.level] = played
}

// Deals the box that comes after this one, provided that it's still in hand and has been opened.
pub fn Progress.deal_after(edit self, id: BoxId) {
  spec was = old @game(id.level)
  claim if was.serial == id.serial and was.outcome != :sealed {
    identical(@game(id.level), Game(id.level, id.serial + 1))
  } else {
    identical(self, old self)
  }

  claim @stars(id.level) == old @stars(id.level)
  claim every other: Level { other == id.level or is_alike_at(old self, self, other) }

  played = @game(id.level)
  if played.box_id() != id or played.is_sealed() { return }
  @games[id.level] = Game(id.level, id.serial + 1)
}

spec fn after(before: Game, move: Move) -> Game {
  var played = before
  played.play(move)
  played
}

spec fn is_alike_at(a: Progress, b: Progress, level: Level) -> Bool {
  identical(a.games.get(level), b.games.get(level)) and a.stars(level) == b.stars(level)
}
