.preview { display: flex; flex-direction: column; }

@media screen {
  .preview { height: 100%; background: light-dark(#ebe6dc, #121116); }
  .tray { display: block; flex: 1; min-height: 0; margin: 0; padding: clamp(0.5rem, 3%, 1.5rem); overflow-y: auto; }
}
