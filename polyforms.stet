// Lists every connected shape of a given size on a square, triangular, hexagonal or cubic lattice,
// and every way to fill a tray with such shapes.

pub module

import ./src/boxes
import ./src/filling_listings
import ./src/fillings
import ./src/lattices
import ./src/listings
import ./src/motions
import ./src/puzzles
import ./src/shapes

pub type Cell = lattices.Cell
pub type Lattice = lattices.Lattice
pub type Motion = motions.Motion
pub type Sameness = motions.Sameness
pub type Shape = shapes.Shape
pub type NotAShape = shapes.NotAShape
pub type BoundingBox = boxes.BoundingBox
pub type Query = listings.Query
pub type Listing = listings.Listing
pub type Progress = listings.Progress
pub type Bookmark = listings.Bookmark
pub type CannotResume = listings.CannotResume

pub type Puzzle = puzzles.Puzzle
pub type NotAPuzzle = puzzles.NotAPuzzle
pub type PinFault = puzzles.PinFault
pub type Filling = fillings.Filling
pub type PlacedPiece = fillings.PlacedPiece
pub type FillingListing = filling_listings.FillingListing
pub type FillingProgress = filling_listings.FillingProgress
pub type FillingBookmark = filling_listings.FillingBookmark
pub type DamagedBookmark = filling_listings.DamagedBookmark
