// How the houses on the map are picked out, at each stage of the week.
import ../rules/advice { Outcome }
import ../rules/column { Column }
import ../rules/forecast { Forecast }
import ../rules/town { House, houses }
import ../words/about

pub type Mark =
  | unmarked
  | writer
  | sure
  | possible
  | ruled_out
  | bystander
  | responded(Outcome)
  | inherited(from: House)

pub fn no_marks() -> List<Mark> { houses().map(_ => Mark.unmarked) }

pub fn postbag_marks(postbag: [House]) -> List<Mark> {
  houses().map(house => if postbag.has(house) { Mark.writer } else { :unmarked })
}

pub fn forecast_marks(writer: House, forecast: Forecast) -> List<Mark> {
  var marks = houses().map(_ => Mark.ruled_out)
  for house in forecast.sure { marks[house] = :sure }
  for house in forecast.possible { marks[house] = :possible }
  marks[writer] = :writer
  marks
}

pub fn column_marks(column: Column) -> List<Mark> {
  column.roles.map(role => match role {
    :bystander => Mark.bystander
    :took_personally(outcome) => :responded(outcome)
    :inherited(from) => :inherited(from)
  })
}

pub table style_of(mark: Mark) -> Literal {
  :unmarked                => "unmarked"
  :writer                  => "writer"
  :sure                    => "sure"
  :possible                => "possible"
  :ruled_out or :bystander => "ruled_out"
  :responded(:mended)      => "outcome mended"
  :responded(:passed_on)   => "outcome passed_on"
  :responded(:unchanged)   => "outcome unchanged"
  :responded(:worsened)    => "outcome worsened"
  :responded(:exposed)     => "outcome exposed"
  :inherited(_)            => "outcome passed_on heir"
}

// This follows the owner's name in the house's label.
pub fn Mark.note(self) -> Text {
  match self {
    :unmarked => ""
    :writer => "wrote to you"
    :sure => "will think it’s about them"
    :possible => "might think it’s about them"
    :ruled_out => "won’t think it’s about them"
    :bystander => "took no notice"
    :responded(outcome) => "took it personally: {about.outcome(outcome)}"
    :inherited(_) => "was landed with someone else’s trouble"
  }
}
