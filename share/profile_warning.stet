// The refusal which warns that saving a profile would end agreed trades. The server writes it and
// the page reads it, and open tabs rely on its shape.
import calls { CallError }

pub data EndingTrade { id: Text, partner_name: Text }

const code = "would_end_trades"

// A refusal has no place for ids, so each trade is one of its `others`, with the id as its field.
pub fn about(trades: [EndingTrade]) -> CallError {
  names = trades.map(trade => trade.partner_name).join(" and with ")
  refusal = calls.invalid("A job in your trade with {names} would no longer fit.")
  others = trades.map(trade => calls.Problem { field: trade.id, message: trade.partner_name })
  CallError { ..refusal, code, others }
}

// Returns none if the refusal isn't this warning.
pub fn trade_ids(refusal: CallError) -> List<Text>? {
  if refusal.code != code { return none }
  (refusal.others else []).filter_map(trade => trade.field)
}
