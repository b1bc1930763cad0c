.finale { display: grid; justify-items: center; gap: 12px; max-width: 940px; margin: auto; animation: appear 1.2s }
.story { max-width: 44rem; margin: 0; text-align: center; font-size: 1.1rem }
.accounts { display: grid; grid-template-columns: repeat(auto-fit, minmax(16rem, 1fr)); gap: 12px; width: 100% }

@keyframes appear { from { opacity: 0 } }
