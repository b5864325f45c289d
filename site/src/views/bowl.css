.close-look {
  display: grid;
  grid-template-columns: minmax(0, 1.3fr) minmax(19rem, 1fr);
  align-items: center;
  gap: 28px;
  width: min(54rem, 94vw);
  max-width: none;
  padding: 24px;
}

.bowl { display: block; width: 100%; aspect-ratio: 1; margin: 0 auto; border-radius: 50%; box-shadow: 6px 14px 30px #0008 }
.notes { display: grid; gap: 14px; margin: 0 }
.notes h2 { font-size: 2.4rem; line-height: 1.1 }
.variety { color: var(--gold); font: 1.4rem var(--font-heading) }

.shades { display: flex; height: 10px; border-radius: 5px; overflow: hidden }
.shade-red { background: #e43814 }
.shade-white { background: #f7f1e6 }
.shade-bronze { background: #967030 }

@media (max-width: 640px) {
  .close-look { grid-template-columns: minmax(0, 1fr); gap: 12px; padding: 16px }
  .bowl { max-width: 38dvh }
}
