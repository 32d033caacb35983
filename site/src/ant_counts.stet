// The numbers of ants that several parts of the page show, and how to put one in words.
import ../../src/board { Board, PlayedWord }

// A word's author paid for the letters that it doesn't share with the word before.
pub fn cost_of(word: PlayedWord) -> Int { word.text.size - word.overlap }

pub fn total_cost(words: [PlayedWord]) -> Int { words.sum(cost_of) }

pub fn ants_in_hands(board: Board) -> Int { board.players.sum(player => player.ants) }

pub fn ants_phrase(count: Int) -> Text { count.with_noun("ant", "ants") }
