import ../making

// A line about the draft, which gives way to the reason for a refusal.
pub view Remark(usual: Str) {
  <div class="remarks">
    <p class="commentary" role="status" class.refusal={making.refusal is not none}>
      {making.refusal else usual}
    </p>
  </div>
}
