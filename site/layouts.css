/* Every rule that depends on the window's size is here, and the other sheets have none. There are
   three layouts:

   - Laptop. The orders are above the river, and the controls below it.
   - Upright phone. The river runs up the screen, with the orders beside it.
   - Phone on its side. The orders and the controls are beside the river.

   The laptop's comes first, and a phone's starts from it. The two large popups come last, since
   they fit the window by themselves. The views' own sheets are loaded after this one, so its rules
   are nested in `main` to outrank theirs. */

/* Laptop */

/* The page is as wide as it can be while the whole river and its controls fit the window. The
   river takes whatever height the rest leaves it, and only a very small window scrolls. */
main {
  --width: min(100vw - 24px, max(900px, (100dvh - 170px) * 1200 / 680));
  display: grid;
  grid-template:
    "header" auto
    "river" minmax(180px, calc(var(--width) * 680 / 1200))
    "advice" auto
    "controls" auto / minmax(0, 1fr);
  gap: 8px;
  align-content: safe center;
  width: var(--width);
  height: 100dvh;
  margin: auto;
  padding: 8px 0;

  &.rush {
    grid-template:
      "header header" auto
      "chooser orders" auto
      "river river" minmax(180px, calc(var(--width) * 680 / 1200))
      "advice advice" auto
      "controls controls" auto / auto minmax(0, 1fr);
  }

  > header {
    grid-area: header;
    display: flex;
    flex-wrap: wrap;
    gap: 4px 12px;
    align-items: center;
    justify-content: space-between;
  }

  /* With room to spare, a customer stands beside their whole order. */
  @media (min-width: 1000px) and (min-height: 720px) {
    .orders { gap: 8px }

    .orders li {
      grid-template:
        "portrait name" auto
        "portrait clock" auto
        "portrait shade" auto
        "portrait plates" auto / minmax(0, 72px) minmax(82px, 1fr);
      padding: 0 4px 0 0;
      font-size: 0.72rem;
    }
  }
}

/* In any layout, the parts give way one by one as the window gets smaller. */
main {
  @media (max-width: 1120px), (max-height: 790px) {
    h1 { font-size: 1.25rem; line-height: 1 }
    h1 em { display: block }
  }

  /* The advice may take two lines. The height is that of a phone on its side, below. */
  @media (max-width: 880px), (max-height: 520px) {
    .advice { min-height: 2.5em; font-size: 0.8rem; line-height: 1.25 }
  }

  @media (max-width: 880px) {
    & { gap: 5px }
    > header { column-gap: 4px }
    h1 { font-size: 1.05rem }
    [role="tab"] { padding-inline: 6px; font-size: 0.75rem }
    .extras { gap: 4px }
  }

  @media (max-width: 799px) {
    .ways .long { display: none }
    .ways .short { display: inline }
  }

  @media (max-width: 720px) {
    [role="tab"] { padding: 2px; font-size: 0.7rem }
  }

  /* The buttons and the tally each get a row. */
  @media (max-width: 700px) {
    .buttons, .tally { flex: 1 1 100% }
    .buttons { gap: 6px }
    .toss { min-width: 7.5rem; padding-inline: 4px }
  }

  /* The rivers' tabs get a row of their own. */
  @media (max-width: 660px) {
    nav { order: 1; width: 100% }
    [role="tab"] { flex: 1; padding-inline: 0 }
  }
}

/* Phones */

@media (orientation: portrait) and (max-width: 700px),
  (orientation: landscape) and (max-height: 520px) {

  /* Either way up, the rush's number keeps to one row. */
  main {
    .chooser { display: flex; gap: 5px; align-items: center; width: auto }
    .chooser label { font-size: 0.75rem }
    .chooser button, .ways button { flex: none; padding: 0 8px; font-size: 0.75rem }

    /* Only a tall phone that's upright has room for full-sized controls. */
    @media (max-height: 799px) {
      & { --width: calc(100vw - 16px) }
      .controls { gap: 2px 12px }
      .slider { font-size: 0.78rem }
      .tally dt { font-size: 0.66rem }
      .tally dd { font-size: 1.05rem }
    }
  }

  /* Upright phone. The canvas turns the counter on its side whenever it's taller than it's wide.
     Its row is never shorter than the orders beside it. */
  @media (orientation: portrait) {
    main {
      grid-template-rows: auto minmax(min-content, calc(var(--width) * 1200 / 680)) auto auto;

      &.rush {
        grid-template:
          "header header" auto
          "chooser chooser" auto
          "river orders" minmax(min-content, calc(var(--width) * 1200 / 680))
          "advice advice" auto
          "controls controls" auto / minmax(0, 1fr) 96px;
      }

      [role="tabpanel"] { min-height: 340px }
      #river { width: min(100cqw, 100cqh * 680 / 1200); aspect-ratio: 680 / 1200 }
      .orders { grid-template-columns: minmax(0, 1fr); gap: 3px }
      .orders li { grid-template-columns: 39px minmax(0, 1fr) }

      /* A shorter one closes up its gaps. */
      @media (max-height: 799px) {
        & { gap: 3px; padding: 3px 0 }
        > header { row-gap: 0 }
      }

      /* On a shorter one still, the river leaves room for orders that are wide and low. */
      @media (max-height: 769px) {
        &.rush { grid-template-columns: minmax(0, 1fr) 134px }

        .orders li {
          grid-template:
            "portrait name clock" auto
            "portrait shade shade" auto
            "portrait plates plates" auto / 36px auto auto;
        }
      }
    }
  }

  /* Phone on its side. It has no height to spare, so the controls go beside the river. */
  @media (orientation: landscape) {
    main {
      grid-template:
        "header header" auto
        "river controls" minmax(160px, 1fr)
        "advice controls" auto / minmax(0, 1fr) 250px;
      gap: 4px 10px;
      padding: 4px 0;

      &.rush {
        grid-template:
          "header header" auto
          "river chooser" auto
          "river orders" 1fr
          "river controls" auto
          "advice controls" minmax(2rem, min-content) / minmax(0, 1fr) 296px;
      }

      .orders { grid-template-columns: repeat(3, minmax(0, 1fr)) }
      .controls { align-content: space-evenly }
      .buttons, .tally { flex: 1 1 100%; gap: 4px }
      .buttons { justify-content: center }
      &:not(.rush) .buttons { flex-wrap: wrap }
      .toss { min-width: 6.75rem; padding-inline: 4px; font-size: 0.875rem }
      .take-back { padding-inline: 4px; font-size: 0.75rem }
      .tally .score { min-width: 3.5rem; padding-left: 6px }
    }
  }
}

/* Popups */

/* The box is smaller in a narrow window, or in one as low as a phone on its side, above. */
@media (max-width: 600px), (max-height: 520px) {
  main .box {
    padding: 12px;

    header { flex-wrap: nowrap }
    h2 { font-size: 1.15rem }
    .summary { font-size: 0.85rem }
    .best, footer p { font-size: 0.7rem }
    .rating { font-size: 1.6rem }
    ol { margin: 8px 0 }
    li { padding: 2px 4px 5px }
    canvas { max-width: 44px }
    .verdict { padding: 1px 6px; font-size: 0.72rem }
    .served { font-weight: normal }
    .served + small { font-size: 0.68rem; line-height: 1.2 }

    /* A narrow one has three doughnuts to a row, and its buttons share the last row. */
    @media (width <= 600px) {
      ol { grid-template-columns: repeat(3, minmax(0, 1fr)) }
      footer p { flex-basis: 100% }
      button { flex: auto; padding-inline: 8px; font-size: 0.875rem }
    }

    /* A low, wide one has as many to a row as will fit. */
    @media (width > 600px) {
      ol { grid-template-columns: repeat(auto-fit, minmax(110px, 1fr)) }
    }
  }
}

@media (max-width: 700px) {
  main .help .keys { grid-template-columns: 1fr }
}
