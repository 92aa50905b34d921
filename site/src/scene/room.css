.shop-sign {
  fill: #f3d68c;
  font: 600 16px var(--font-heading);
  letter-spacing: 3px;
  text-anchor: middle;
  text-transform: uppercase;
}
