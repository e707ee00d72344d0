.lane { position: relative; height: 16px; margin-top: 3px; border-radius: 8px; background: #00000030 }

span {
  position: absolute;
  inset-block: 0;
  overflow: hidden;
  border-radius: 8px;
  background: color-mix(in srgb, currentColor 22%, transparent);
  font-size: 11px;
  font-weight: 700;
  line-height: 16px;
  text-align: center;
}
