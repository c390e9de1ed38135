svg {
  width: 100%;
  border-bottom: 5px solid #2a7f92;
  border-radius: 10px;
  background: rgb(255 255 255 / 0.07);
}

polygon { fill: #7d4b55 }
path { fill: none; stroke: currentColor; stroke-width: 1.5; stroke-linecap: round }
circle { fill: currentColor }
