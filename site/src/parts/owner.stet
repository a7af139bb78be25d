import ./show

// A name with the dot of an owner's colour. It's the owner's own name, unless another is given.
pub view OwnerTag(owner: Str, name: Str? = none) {
  <span class="owner-{show.owner_colour(owner)}">
    <span class="swatch"></span>{name else owner}
  </span>
}
