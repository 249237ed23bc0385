// Helpers that several modules' tests share.
import ./observance { Observance, Rank, Remedy }

pub fn ranked(level: Size, remedy: Remedy = :omit) -> Observance {
  rank = Rank { name: "rank {level}", on_collision: remedy }
  Observance { name: "feast {level}", rank, level, remedy }
}
