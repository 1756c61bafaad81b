// Turns a test's generated values into something to ask of `plan_split`. A test takes those values
// as separate parameters, since long lists are drawn less often as the fields of one record.
import cleancuts { Ties }
import ./model { Line, Model, Name, ties_and_model }
import ./plan_model { Outcome, best_plan, outcome }

// Each item's size is made from one of these.
pub type Picks = [u8; 14]

// It has no limit, so that a test can try them all.
pub data Request {
  ties: Ties<Name>,
  model: Model,
  sizes: List<Size>,
  marks: List<Size>,
  header: List<Size>,
}

// The marks are made from `marked`, and the header from `named`.
pub fn Request.new(lines: [Line], picks: Picks, marked: [u8], named: [u8]) -> Request {
  (ties, model) = ties_and_model(lines)
  Request {
    ties,
    model,
    sizes: List.filled_by(lines.size, item => (Int(picks[item]) + 1) % 4),
    marks: positions_for(lines.size, marked),
    header: positions_for(lines.size, named),
  }
}

fn positions_for(count: Size, picks: [u8]) -> List<Size> {
  if count == 0 { [] } else { picks.first_items(3).map(pick => Int(pick) % count) }
}

// What the package answers.
pub fn Request.answer(self, limit: Size) -> Outcome {
  outcome(@ties, limit, @sizes, @marks, @header)
}

// What the slow model answers.
pub fn Request.model_answer(self, limit: Size) -> Outcome {
  best_plan(@model, limit, @sizes, @marks, @header)
}
