// The terms for the promises about the settings.

part of sorter

spec fn makes_sense(settings: Settings) -> Bool {
  (every chute in settings.chutes {
    0 <= chute.position < settings.tray_count and chute.cage_capacity >= 1
  })
    and 0 <= settings.manual.position < settings.tray_count
    and settings.manual.capacity >= 0
    and 1 <= settings.manual.max_unread_laps <= settings.manual.max_laps
    and settings.lending.busy_threshold >= 1
    and settings.lending.cage_change_moves >= 1
}
