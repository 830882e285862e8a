.help { width: 40rem }
.examples { display: grid; grid-template-columns: 1fr 1fr; gap: 1rem }
figure { margin: 0; text-align: center }
figure svg { width: 100%; height: 6.5rem }

@media (min-width: 701px) {
  .help :global(dl.shortcuts) { display: grid; grid-template-columns: 1fr 1fr; column-gap: 2rem }
}
