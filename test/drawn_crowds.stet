// Checks the built server against a fresh one, after crowds of any shape have partly left.
import tasks
import ./drawing

fn main() { tasks.each_index(8, seed => drawing.try_crowd(seed)) }
