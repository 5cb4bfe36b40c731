// A small election that the other tests share.
import ./ballot
import ./deck { Deck }
import ./totals { Expected }

pub const north_ballot = """
  contest,vote_for,candidate
  Mayor,1,Ada
  Mayor,1,Ben
  Council,2,Cy
  Council,2,Di
  Council,2,Ed
  """

pub const south_ballot = """
  contest,vote_for,candidate
  Mayor,1,Ben
  Mayor,1,Ada
  """

pub const north_deck = """
  sheet,ballot,Mayor,Council
  1,north,Ada,Cy;Di
  2,north,Ada,Cy
  3,north,Ben,Cy;Di;Ed
  4,north,Ada;Ben,
  5,north,,
  """

pub fn parse_deck(text: Str) -> Deck {
  deck.parse(text, name => ballot.parse(match name {
    "north" => north_ballot
    "south" => south_ballot
    else => "contest,vote_for,candidate\nMayor,1,Ada\nMayor,1,Zed"
  }))
}

// What a scanner that works reports for north_deck.
pub const north_result = """
  contest,choice,count
  ,(sheets),5
  Mayor,Ada,2
  Mayor,Ben,1
  Mayor,(blank),1
  Mayor,(overvote),1
  Council,Cy,2
  Council,Di,1
  Council,Ed,0
  Council,(blank),2
  Council,(overvote),1
  """

pub fn north_expected() -> Expected { Expected.new(parse_deck(north_deck)) }
