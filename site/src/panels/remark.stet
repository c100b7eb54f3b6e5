// The line under the controls, for a dance or a draft. What it usually says gives way to a hint, or
// to the reason for a refusal. Any `children` go beside it.
pub view Remark(usual: Str, hint: Text? = none, refusal: Text? = none, children: view()) {
  <div class="remarks">
    <p
      class="commentary"
      role="status"
      class.hint={hint is not none}
      class.refusal={refusal is not none}
    >
      {refusal else hint else usual}
    </p>
    children()
  </div>
}
