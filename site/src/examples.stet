// Records that the player can borrow.

pub table Example | label: Str          | record: Str {
  night           | "A rough night"     | "WLWWLWLLLLLWWLWLLWWL"
  ranked          | "A month of ranked" | "WWLWLLWWWLWLWWLLLLLLLWLWWWLWLLWWLWWWWLLWLWLLLWWLWLWWLLWWWLWL"
  hexed           | "Surely a hex"      | "WWLWWWLWWLWWLLLLLLLLLLWWWLWWLWWW"
  football        | "A football season" | "WWDWLWWDWLWWLDLLDDLDLDWWLWDWWLWWDWLWWW"
}

pub view Examples(on.borrow: Text) {
  <div class="row examples">
    <span class="muted">"Or borrow a record:"</span>
    for example in Example.all {
      <button type="button" class="link" on.click={on.borrow(example.record)}>
        {example.label}
      </button>
    }
  </div>
}
