// All that's kept between visits: the game in hand at each level, and the best stars won there.
import json { Json }
import ./game { Game, Stars }
import ./level { Level }

pub type Progress {
  games: Map<Level, Game> = Map(),
  best: Map<Level, Stars> = Map(),
  pub last_level: Level = :club_run,
}
  claim every level, played in @games { played.box.level == level }

pub Progress is Json

pub fn Progress.new() -> Progress { Progress {} }

pub fn Progress.game(self, level: Level) -> Game {
  claim result.box.level == level

  @games.get(level) else Game(level, 1)
}

pub fn Progress.stars(self, level: Level) -> Stars { @best.get(level) else 0 }

pub fn Progress.keep(edit self, played: Game) {
  // Stars are never lost, whatever happens to a later box.
  claim every level: Level { @stars(level) >= old @stars(level) }
  claim @stars(played.box.level) >= played.stars()

  level = played.box.level
  @best[level] = max(@stars(level), played.stars())
  @games[level] = played
}
