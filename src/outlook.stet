// A verdict with its forecast, as progress gives it for a campaign and the advice for a strategy.
import json { Json }
import ./campaign { Odds }
import ./estimate { Verdict }
import ./figures { Figures }
import ./forecast

pub data Outlook {
  verdict: Verdict,
  quiet_executions: Int,
  more_executions: Int?,
  more_cpu_ms: Int?,
}

pub Outlook is Json { writes_null = true }

pub fn Outlook.new(figures: Figures, stop_at_one_in: Odds) -> Outlook {
  more = forecast.remaining(figures, stop_at_one_in)
  Outlook {
    verdict: estimate.verdict(figures, stop_at_one_in),
    quiet_executions: figures.quiet,
    more_executions: more?.confirmed,
    more_cpu_ms: more?.cpu_ms,
  }
}
