test Spacing.for_tempos {
  60, 120, 48_000  => Spacing { shortest: 24_000, longest: 48_000 }
  97, 131, 44_100  => Spacing { shortest: 20_199, longest: 27_278 }
  120, 120, 44_100 => Spacing { shortest: 22_050, longest: 22_050 }
  121, 121, 44_100 => none
  130, 90, 44_100  => none
  20, 600, 8000    => Spacing { shortest: 800, longest: 24_000 }
  20, 600, 768_000 => Spacing { shortest: 76_800, longest: 2_304_000 }
}
