// The day's dances, in the order that they teach the rules. The titles are traditional ones, and
// the figures are made up.
import ./figure { Figure }

// `par` is the fewest calls that reach the formation, which the tests confirm by a search.
pub data Piece { key id: Text, title: Text, par: Int, advice: Text, figure: Figure }

pub fn find(id: Str) -> Piece? { pieces.first_where(piece => piece.id == id) }

// Returns the piece's place in the programme, counting from 1, or none if it's the player's own.
pub fn Piece.number(self) -> Int? { 1 + (try pieces.find_where(piece => piece.id == @id)) }

pub fn Piece.is_own(self) -> Bool { @number() is none }

// The twelve follow one another, and so do the player's own, but neither leads into the other.
pub fn Piece.next(self, own: [Piece]) -> Piece? {
  if @number() is some(number) { return pieces.get(number) }
  own.get(1 + (try own.find_where(piece => piece.id == @id)))
}

pub const pieces: List<Piece> = [
  Piece {
    id: "shepherds-hey",
    title: "Shepherd’s Hey",
    par: 4,
    advice: "Ada obeys at once, Ben obeys the call before, and Old Col is three calls behind. "
      + "Try a hop, and watch it travel down the side.",
    figure: figure.from_drawing("""
      .. .. Bv .. .. | .. .. .. .. ..
      .. .. .. .. .. | .. .. .. .. ..
      .. Cv .. .. .. | .. .. .. .. ..
      A> .. .. .. .. | .. Cv Bv Av ..
      """),
  },
  Piece {
    id: "country-gardens",
    title: "Country Gardens",
    par: 4,
    advice: "Old Col will only ever reach your first calls, so plan for him first. Left and "
      + "right are the dancer’s own.",
    figure: figure.from_drawing("""
      .. Cv .. .. B< | .. .. .. .. ..
      .. .. .. .. .. | .. Cv Av Bv ..
      .. .. .. A^ .. | .. .. .. .. ..
      """),
  },
  Piece {
    id: "constant-billy",
    title: "Constant Billy",
    par: 5,
    advice: "A hop back keeps a dancer facing the same way. Your very last call is for Ada "
      + "alone.",
    figure: figure.from_drawing("""
      .. Cv .. .. .. | .. .. .. .. ..
      .. .. .. .. .. | .. .. Av .. ..
      .. .. .. .. .. | .. Cv .. Bv ..
      .. B> .. A^ .. | .. .. .. .. ..
      """),
  },
  Piece {
    id: "bean-setting",
    title: "Bean Setting",
    par: 6,
    advice: "With a sheep or the edge in the way, a dancer hops on the spot and loses no "
      + "time. That can be just what you need.",
    figure: figure.from_drawing("""
      .. C> .. .. .. | .. .. .. .. ..
      .. @@ .. Av .. | .. @@ Cv .. ..
      .. .. .. @@ Bv | .. .. Av @@ ..
      .. .. .. .. .. | .. .. Bv .. ..
      """),
  },
  Piece {
    id: "young-collins",
    title: "Young Collins",
    par: 5,
    advice: "Whoever hops into someone stays put and loses a count, so they try that hop "
      + "again. Somebody here could do with the delay.",
    figure: figure.from_drawing("""
      .. .. .. Bv .. | .. .. .. .. ..
      .. .. .. .. .. | .. .. .. .. ..
      .. .. .. .. C< | .. A< B< C< ..
      .. .. .. A< .. | .. .. .. .. ..
      """),
  },
  Piece {
    id: "lads-a-bunchum",
    title: "Lads a-Bunchum",
    par: 5,
    advice: "Neighbours who end a beat face to face clash sticks. Both are back in time, and "
      + "skip the calls that they had missed.",
    figure: figure.from_drawing("""
      .. .. .. Av .. | .. .. .. .. ..
      .. B> .. .. .. | .. .. .. .. ..
      C> .. .. .. .. | .. Cv A^ Bv ..
      .. .. .. .. .. | .. .. .. .. ..
      """),
  },
  Piece {
    id: "maid-of-the-mill",
    title: "Maid of the Mill",
    par: 6,
    advice: "Dot joins in, and she’s as prompt as Ada. Make a ring round the maypole, and "
      + "don’t be shy of a long way round.",
    figure: figure.from_drawing("""
      .. .. .. .. .. | .. .. .. .. ..
      .. .. .. .. .. | .. .. D> .. ..
      D^ .. MM .. Av | .. B^ MM Cv ..
      .. .. B< C^ .. | .. .. A< .. ..
      .. .. .. .. .. | .. .. .. .. ..
      """),
  },
  Piece {
    id: "trunkles",
    title: "Trunkles",
    par: 6,
    advice: "Two who aim for the same spot keep bumping, beat after beat. It’s undignified, "
      + "but it does hold them in place.",
    figure: figure.from_drawing("""
      .. .. .. .. .. | .. .. Av .. ..
      C> .. .. .. .. | .. C> .. D< ..
      B> .. .. .. A^ | .. .. B^ .. ..
      .. D> .. .. .. | .. .. .. .. ..
      """),
  },
  Piece {
    id: "rigs-o-marlow",
    title: "Rigs o’ Marlow",
    par: 7,
    advice: "A stick dance outside the pub. Once a pair have clashed, they dance as opposites.",
    figure: figure.from_drawing("""
      () .. .. .. .. .. | () .. .. .. .. ..
      .. .. .. A^ .. .. | .. Bv .. .. Dv ..
      .. .. Dv .. .. .. | .. A^ .. .. C^ ..
      .. .. B> .. C> () | .. .. .. .. .. ()
      """),
  },
  Piece {
    id: "laudnum-bunches",
    title: "Laudnum Bunches",
    par: 7,
    advice: "Eli makes five. Gather them under the maypole, all facing the crowd.",
    figure: figure.from_drawing("""
      C> .. .. .. .. | .. .. .. .. ..
      .. .. .. .. .. | .. Cv .. Bv ..
      .. .. MM .. .. | .. Av MM Ev ..
      A^ .. .. .. B< | .. .. Dv .. ..
      D^ .. .. .. E< | .. .. .. .. ..
      """),
  },
  Piece {
    id: "black-joke",
    title: "Black Joke",
    par: 7,
    advice: "Fay, two behind, completes the side. Two files of three, as the old books have "
      + "it.",
    figure: figure.from_drawing("""
      Cv .. .. .. .. | .. .. .. .. ..
      .. .. E< .. .. | .. Cv Fv Bv ..
      Dv F> .. .. .. | .. .. .. .. ..
      .. Av B> .. .. | .. E^ D^ A^ ..
      """),
  },
  Piece {
    id: "bonny-green-garters",
    title: "Bonny Green Garters",
    par: 9,
    advice: "A side always goes home on this one. It takes all six, and all that you’ve "
      + "learned.",
    figure: figure.from_drawing("""
      .. Cv Ev .. .. .. | .. .. .. .. .. ..
      .. .. B> .. .. .. | .. .. E> F> .. ..
      .. .. .. .. .. D< | .. C^ .. .. Bv ..
      A> .. .. F^ .. .. | .. .. A< D< .. ..
      """),
  },
]
