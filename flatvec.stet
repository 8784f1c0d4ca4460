// A flat vector divided into named, nested and shaped parts, with frozen and tied entries left out
// of the shorter vector that a solver sees.

pub module

import ./core/bounds
import ./core/declaration
import ./core/layout
import ./core/problem
import ./core/vector

pub type Count = layout.Count

pub type Part = layout.Part
pub type Layout = layout.Layout
pub type Span = layout.Span
pub type Rename = layout.Rename
pub type Declaration = declaration.Declaration
pub type Vector = vector.Vector
pub type Bounds = bounds.Bounds
pub type Entry = problem.Entry
pub type BoundedEntry = problem.BoundedEntry
pub type Loss = problem.Loss
pub type Cause = problem.Cause
pub type Removal = problem.Removal
pub type Problem = problem.Problem

// One number.
pub fn scalar(name: Str) -> Part { array(name, []) }

// A row of numbers, which are named `name[0]`, `name[1]` and so on.
pub fn series(name: Str, size: Int) -> Part { array(name, [size]) }

// Numbers that are named `name[row,column]`, and are stored a row at a time.
pub fn matrix(name: Str, rows: Int, columns: Int) -> Part { array(name, [rows, columns]) }

// Numbers along any number of axes, of which the last varies fastest.
pub fn array(name: Str, shape: [Int]) -> Part { Part { name, shape, parts: none } }

// Parts under a common name, which are named `name.part`.
pub fn group(name: Str, take parts: List<Part>) -> Part { groups(name, [], parts) }

// An array of groups that all have the same parts, which are named as in `name[2].part`.
pub fn groups(name: Str, shape: [Int], take parts: List<Part>) -> Part {
  Part { name, shape, parts }
}

// Tells a carry that an entry or a part of the earlier vector has another name in the new one.
pub fn rename(from: Str, to: Str) -> Rename { Rename { from, to } }
