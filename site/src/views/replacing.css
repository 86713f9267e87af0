.swap { display: grid; grid-template-columns: repeat(auto-fit, minmax(12rem, 1fr)); gap: 0.75rem }
.setback { display: block }
.result small { display: block; font-weight: 600 }

@media (width > 48rem) {
  .result { padding-block: 0.3rem }
}
