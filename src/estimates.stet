// Estimates a share's own effect, its interactions and its total effect.

import ./columns { Columns }
import ./jackknife { Statistic }

// Sampling error can put a statistic where no true share can be. So its estimate is the nearest
// value at which 0 <= own <= total <= 1.
pub data Estimate { value: F64, statistic: Statistic }

pub data Estimates { own: Estimate, interactions: Estimate, total: Estimate }

pub fn Estimates.of(columns: Columns, share: Int) -> Estimates {
  share_moved = columns.share_moved(share)
  own = own_effect(columns.base.standardized_with([share_moved, columns.all_moved.outputs]))
  total = total_effect(columns.base.standardized_with([share_moved]))
  total_value = total.value.clamp(0.0, 1.0)
  own_value = own.value.clamp(0.0, total_value)
  Estimates {
    interactions: Estimate { value: total_value - own_value, statistic: total.minus(own) },
    own: Estimate { value: own_value, statistic: own },
    total: Estimate { value: total_value, statistic: total },
  }
}

// The covariance of f(B) with f(AB) - f(A), over the variance (Saltelli and others, 2010).
fn own_effect(columns: [List<F64>]) -> Statistic {
  rows = List.filled_by(columns[0].size, at => {
    (a, ab, b) = (columns[0][at], columns[1][at], columns[2][at])
    [b * (ab - a), b, ab - a, (a + ab + b) / 3.0, (a * a + ab * ab + b * b) / 3.0]
  })

  Statistic.of(rows, means => {
    [product, b, change, output, square] = means
    (product - b * change) / (square - output * output)
  })
}

// Half the mean square of f(AB) - f(A), over the variance (Jansen, 1999). The variance comes from
// the same runs (Janon and others, 2014), or one wild f(B) would make every input look negligible.
fn total_effect(columns: [List<F64>]) -> Statistic {
  rows = List.filled_by(columns[0].size, at => {
    (a, ab) = (columns[0][at], columns[1][at])
    [(ab - a).powi(2) / 2.0, (a + ab) / 2.0, (a * a + ab * ab) / 2.0]
  })

  Statistic.of(rows, means => {
    [half_square_change, output, square] = means
    half_square_change / (square - output * output)
  })
}
