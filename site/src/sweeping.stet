// The curves of the what-if charts. They fit the model about sixty times, so that's done in the
// background.
import ./background { Job, in_background }
import ./findings { Question }
import ./rules/sensitivity { Sweeps }

live latest = in_background(Job { work: sweeps_for })
pub live swept = @latest.answer
pub live is_current = @latest.is_current

fn sweeps_for(asked: Question) -> Sweeps? {
  sensitivity.sweeps(asked.clinics, asked.alike, asked.build_up)
}
