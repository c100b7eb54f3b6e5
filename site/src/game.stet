// The dance that is being called.
import ./rules/calls { Call }
import ./rules/dance { Dance }
import ./rules/programme { Piece }

pub var piece: Piece = programme.pieces[0]
pub var current = Dance(programme.pieces[0].figure)

pub fn call(step: Call) { @current.call(step) }
