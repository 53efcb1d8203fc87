// Why a full shape is dropped exactly if a copy of it that qualifies was grown before it.
part of listings

spec fn is_earlier_copy(
  query: Query,
  keep: Test?,
  branch: Branch,
  grown: Shape,
  other: Shape,
) -> Bool {
  shapes.are_same(query.sameness, grown, other)
    and qualifies(query, keep, other)
    and branch.comes_after(other.anchored())
}

proof fn earlier_copies_are_images(listing: Listing, grown: Shape) {
  spec branch = listing.growth.branch()

  require grown.is_grown_by(branch)

  claim every motion in listing.motions {
    any image: Shape { shapes.takes(motion, grown, image) }
  } by {
    shapes.has_an_image(motion, grown)
  }

  claim every motion: Motion {
    every image: Shape {
      if shapes.takes(motion, grown, image) {
        branch.comes_after(image.anchored())
          == branch.comes_after(shapes.anchored_image(motion, branch.cells()))
      }
    }
  } by {
    shapes.image_is_anchored(motion, branch, grown, image)
    branches.only_members_matter(
      branch,
      image.anchored(),
      shapes.anchored_image(motion, branch.cells()),
    )
  }

  claim every image: Shape {
    if shapes.takes(Motion.identity(grown.lattice), grown, image) {
      not branch.comes_after(image.anchored())
    }
  } by {
    shapes.identity_moves_nothing(grown, image)
    branches.leads_to_own_cells(branch, grown.anchored())
  }
}
