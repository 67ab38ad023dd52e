// Why a line was refused. The player gets "Sorry, " and the message, and the line isn't carried
// out.
pub table Refusal | message: Str {
  unknown_command | "that isn't a command. Type help to see them."
  too_long        | "that line is too long."
  unprintable     | "a line has to be plain UTF-8 text."
  join_usage      | "type join HOUSE NAME, each a word of up to 20 letters or digits."
  in_a_house      | "you're already in a house."
  name_taken      | "someone in that house has that name."
  house_full      | "that house already has eight housemates."
  flap_taken      | "that flap already has a chore under it."
  chore_written   | "that chore is already under a flap."
  not_dealt       | "nobody was dealt that chore today."
  ranked_worse    | "you ranked that chore worse than your own."
  out_of_play     | "that chore is no longer in play."
  listed_twice    | "a chore may only be on your list once."
  own_not_last    | "your own chore may only come last on your list."
  settled         | "you're settled for today."
  wrong_phase     | "this isn't the time for that. Type look to see what is."
  not_your_turn   | "it isn't your turn to write."
  not_in_a_house  | "join a house first: join HOUSE NAME"
  too_few         | "it takes three housemates to start."
  under_way       | "that house is in the middle of a week."
  not_started     | "the week hasn't started."
  no_such_chore   | "that isn't one of the chores."
  rank_usage      | "type rank and then all eight chores, once each, least hated first."
  write_usage     | "type write CHORE FLAP, with a flap from 1 to 8."
  pick_usage      | "type pick WORD NUMBER, with a word of letters and a number from 1 to 8."
  try_usage       | "type try WORD NUMBER, with a word of letters and a number from 1 to 8."
  point_usage     | "type point and then one or more chores, best first."
  point_filler    | "leave out the word to or at, and just name chores. t stands for the toilet."
  rejoin_usage    | "type rejoin HOUSE NAME KEY, as you were told when you joined."
  no_such_seat    | "no seat is being kept for that house, name and key."
  skip_usage      | "type skip NAME, for someone that the game is waiting for."
  too_soon        | "a housemate who is still connected gets two minutes to move."
  still_ranking   | "everyone gets two minutes to rank, even if they're cut off."
  too_fast        | "that's too much at once. Wait a second, and type it again."
}
