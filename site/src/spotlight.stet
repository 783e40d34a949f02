// What the storyteller is looking at. None of this is saved, printed or undone.
import ./kit/figures { Figure }
import ./marking
import ./rules/star { Star }
import ./workshop

// A star's id won't do here, since another seed gives the same id to another star.
type Subject = nothing | figure(Figure) | star(Star)

var subject = Subject.nothing

// This counts the times that she has asked to be shown something, from below the chart.
pub var visits = 0

// The subject may since have left the sky.
pub live fit = workshop.fits.first_where(fit => @subject == :figure(fit.figure))
pub live star = workshop.entries.first_where(entry => @subject == :star(entry.star))

pub fn is_on(figure: Figure) -> Bool { @subject == :figure(figure) }

pub fn toggle(figure: Figure) {
  turn_to(if is_on(figure) { :nothing } else { :figure(figure) })
}

pub fn clear() { turn_to(:nothing) }

pub fn visit_figure(figure: Figure) { visit(:figure(figure)) }

pub fn visit_star(id: Int) {
  if workshop.sky.stars.first_where(it => it.id == id) is some(found) { visit(:star(found)) }
}

fn visit(subject: Subject) {
  turn_to(subject)
  @visits += 1
}

fn turn_to(subject: Subject) {
  if subject != @subject { marking.stop() }
  @subject = subject
}
