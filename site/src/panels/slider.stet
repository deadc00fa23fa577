// A slider for a whole number, with its name and its value above it.

pub view Slider(
  label: Str,
  amount: Size,
  most: Size,
  least: Size = 0,
  unit: Str = "",
  on.slide: Size,
  ...input,
) {
  <div class="slider">
    <span aria-hidden="true">{label}</span>
    <b aria-hidden="true">"{amount}{unit}"</b>
    <input
      type="range"
      aria-label={label}
      min={least}
      max={most}
      value={amount}
      on.input={on.slide(value)}
      ...
    />
  </div>
}
