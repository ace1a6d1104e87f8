// Why an edit was rejected.
import json { Json }
import ./geometry { Point }
import ./ids { Item }

pub data Subject { item: Item }
pub data Place { at: Point }

pub type Problem = unknown(Subject) | zero_length(Place) | too_close(Place) | overlap(Place)

pub Problem is Json { tag = :member("kind") }

pub fn Problem.explanation(self) -> Text {
  match self {
    :unknown(Subject { item }) => "there's no {label(item)}"
    :zero_length(Place { at }) => "both ends of a crease would be at {position(at)}"
    :too_close(Place { at }) => "two vertices would touch at {position(at)}"
    :overlap(Place { at }) => "one crease would lie on another, starting at {position(at)}"
  }
}

fn label(item: Item) -> Text {
  match item {
    :vertex(id) => "vertex {Int(id)}"
    :crease(id) => "crease {Int(id)}"
  }
}

fn position(at: Point) -> Text { "({at.x}, {at.y})" }
