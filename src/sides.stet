// The rules of two policies, side by side, as they're narrowed down to fewer and fewer calls.
import ./rules { Rule }

pub data Sides { before: List<Rule>, after: List<Rule> }
