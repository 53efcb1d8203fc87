// Lists every connected shape of a given size on a square, triangular, hexagonal or cubic lattice.

pub module

import ./src/boxes
import ./src/lattices
import ./src/listings
import ./src/motions
import ./src/shapes

pub type Cell = lattices.Cell
pub type Lattice = lattices.Lattice
pub type Motion = motions.Motion
pub type Sameness = motions.Sameness
pub type Shape = shapes.Shape
pub type NotAShape = shapes.NotAShape
pub type BoundingBox = boxes.BoundingBox
pub type Query = listings.Query
pub type Listing = listings.Listing
pub type Progress = listings.Progress
pub type Bookmark = listings.Bookmark
pub type CannotResume = listings.CannotResume
