// An evening has one plot of each theme, so that its plots never contradict each other.
import ./guests { Seat }
import ./plot { Plot }
import ./plots/grudge
import ./plots/love
import ./plots/mishap
import ./plots/news
import ./script { Role }

// The casting is fixed, and the guests are shuffled. Nobody has two secrets, no two plots are about
// the same pair, and the guest who can't eat is kept out of the plots about the roast and the wine.
pub table Theme | a: Seat | b: Seat | c: Seat {
  love          | 0       | 1       | 2
  news          | 2       | 4       | 0
  mishap        | 3       | 1       | 4
  grudge        | 4       | 3       | 0
}

pub fn Theme.seat(self, role: Role) -> Seat {
  match role {
    :a => @a
    :b => @b
    :c => @c
  }
}

pub fn Theme.plots(self) -> [Plot] {
  match self {
    :love => love.plots
    :news => news.plots
    :mishap => mishap.plots
    :grudge => grudge.plots
  }
}
