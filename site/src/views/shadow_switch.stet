import ../settings

pub view ShadowSwitch() {
  <label>
    <input
      type="checkbox"
      role="switch"
      checked={settings.wants_shadows}
      on.change={settings.show_shadows(checked)}
    />
    "Tree shadows"
  </label>
}
